// The first screen has what's waiting for this member's answer, and what they've been asked before.
import icons { Icon }
import ../../src/description { Introduction }
import ../../src/directory { Availability }
import ../../src/introductions
import ./answer_buttons { AnswerButtons }
import ./availability { Meter, OpeningStatus, TopicList }
import ./proposal_card { NameTag, ProposalCard, Status }
import ./shell { Shell }
import ./wording

view InboxScreen() at "/" in Shell {
  live inbox = await Server.introductions.inbox()
  live mine = await Server.directory.my_availability()
  live waiting = @inbox.filter(intro => intro.may_answer)
  live earlier = @inbox.filter(intro => not intro.may_answer)

  <title>"Inbox · Ask Them First"</title>
  <header>
    <hgroup>
      <h1>"Inbox"</h1>
      <p>"Favors that you've been asked for, and introductions that you've been offered."</p>
    </hgroup>
  </header>
  <div class="with-aside">
    <div class="stack">
      <h2>"Waiting for your answer"</h2>
      if @waiting.is_empty() {
        <div class="card empty"><Icon name={icons.coffee}/><p>"Nobody is waiting on you."</p></div>
      }
      for intro in @waiting {
        <ProposalCard intro={intro}>
          if intro.giver_reply is some(reply) and not reply.note.is_blank() {
            <p class="note"><strong>"{intro.giver.name} adds: "</strong>{reply.note}</p>
          }
          <AnswerButtons intro={intro}/>
        </ProposalCard>
      }
      if not @earlier.is_empty() {
        <h2 class="later">"Earlier"</h2>
        <ul class="list earlier">
          for intro in @earlier { <EarlierRow intro={intro}/> }
        </ul>
      }
    </div>
    <MyAvailability mine={@mine}/>
  </div>
}

view EarlierRow(intro: Introduction) {
  live other = wording.other_person(intro)
  live kind = if intro.my_part is :giver { "Asked of you" } else { "Offered to you" }

  <li>
    <a href="/introductions/{intro.id}">
      <NameTag
        name={@other.name}
        detail="{@kind} · {intro.topic} · {wording.day(intro.proposed_at)}"
      />
      <Status intro={intro}/>
    </a>
  </li>
}

view MyAvailability(mine: Availability) {
  <aside class="card stack" class.comes-first={mine.opening is :no_topics}>
    if mine.opening is :no_topics {
      <h2>"What are you happy to help with?"</h2>
      <p class="muted">"Nobody can ask you for a favor until you've chosen a topic."</p>
      <a class="button primary" href="/preferences">"Choose your topics"</a>
    } else {
      <h2>"Your last 30 days"</h2>
      <Meter availability={mine}/>
      <OpeningStatus opening={mine.opening}/>
      <TopicList topics={mine.topics}/>
      <a href="/preferences">"Change your topics or limit"</a>
    }
  </aside>
}
