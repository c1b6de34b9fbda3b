// The steps of one proposal, in order.
import locale
import ../../src/introductions { Introduction, Reply }
import ./wording { object, subject }

type Mark = done | stopped | waiting

pub view Timeline(intro: Introduction) {
  <ol class="timeline">
    if intro.asked_at is some(at) {
      <Step mark={:done} text="{subject(intro, :connector)} asked {object(intro, :giver)}" at={at}/>
    }
    <AnswerStep who={subject(intro, :giver)} reply={intro.giver_reply}/>
    <AnswerStep who={subject(intro, :receiver)} reply={intro.receiver_reply}/>
    if intro.withdrawn_at is some(at) {
      <Step mark={:stopped} text="{subject(intro, :connector)} withdrew it" at={at}/>
    }
    if intro.stage is :in_line | :asking_giver | :asking_receiver {
      <Step mark={:waiting} text={wording.status(intro)}/>
    } else if intro.giver_reply?.is_yes != true {
      <Step mark={:stopped} text="{intro.receiver.name} was never told"/>
    }
  </ol>
}

view AnswerStep(who: Str, reply: Reply?) {
  if reply is some(Reply { is_yes, note, at }) {
    word = if is_yes { "yes" } else { "no" }
    <Step
      mark={if is_yes { :done } else { :stopped }}
      text="{who} said {word}"
      at={at}
      note={note}
    />
  }
}

view Step(mark: Mark, text: Str, at: Moment? = none, note: Str = "") {
  <li class="step-{mark.name}">
    <strong>{text}</strong>
    if at is some(moment) { <small>{locale.date_time(moment)}</small> }
    if not note.is_blank() { <p class="note">{note}</p> }
  </li>
}
