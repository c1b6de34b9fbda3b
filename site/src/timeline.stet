// The steps of one proposal, in order.
import locale
import ../../src/description { Introduction, Reply, Wait }
import ./wording { object, subject }

type Mark = done | stopped | waiting

pub view Timeline(intro: Introduction) {
  <ol class="timeline">
    if intro.wait is some(wait) {
      <LineSteps intro={intro} wait={wait}/>
    } else {
      <Step
        mark={:done}
        text="{subject(intro, :connector)} asked {object(intro, :giver)}"
        at={intro.asked_at}
      />
    }
    <AnswerStep who={subject(intro, :giver)} reply={intro.giver_reply}/>
    <AnswerStep who={subject(intro, :receiver)} reply={intro.receiver_reply}/>
    if intro.withdrawn_at is some(at) {
      <Step mark={:stopped} text="{subject(intro, :connector)} withdrew it" at={at}/>
    }
    if intro.stage is :in_line | :asking_giver | :asking_receiver {
      <Step mark={:waiting} text={wording.status(intro)}/>
    } else if intro.asked_at is none {
      <Step mark={:stopped} text="{intro.giver.name} and {intro.receiver.name} were never told"/>
    } else if intro.giver_reply?.is_yes != true {
      <Step mark={:stopped} text="{intro.receiver.name} was never told"/>
    }
  </ol>
}

view LineSteps(intro: Introduction, wait: Wait) {
  <Step mark={:done} text="It joined the line" at={intro.proposed_at}/>
  if intro.asked_at is some(at) {
    <Step mark={:done} text="{intro.giver.name} was asked" at={at}/>
  }
  if wait.lapse is some(lapse) {
    <Step
      mark={:stopped}
      text="It lapsed at its turn"
      at={wait.lapsed_at}
      note={wording.why_it_lapsed(intro, lapse)}
    />
  }
}

view AnswerStep(who: Str, reply: Reply?) {
  if reply is some(Reply { is_yes, note, at }) {
    word = if is_yes { "yes" } else { "no" }
    <Step
      mark={if is_yes { :done } else { :stopped }}
      text="{who} said {word}"
      at={at}
      note={note}
    />
  }
}

view Step(mark: Mark, text: Str, at: Moment? = none, note: Str = "") {
  <li class="step-{mark.name}">
    <strong>{text}</strong>
    if at is some(moment) { <small>{locale.date_time(moment)}</small> }
    if not note.is_blank() { <p class="note">{note}</p> }
  </li>
}
