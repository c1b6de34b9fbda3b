// One proposal, with what has happened to it so far.
import calls
import icons { Icon }
import widgets/dialog
import ../../src/description { Contact, Introduction }
import ../../src/history
import ../../src/introductions
import ../../src/proposing
import ./answer_buttons { AnswerButtons }
import ./history_list { HistoryList }
import ./proposal_card { ProposalCard, Status }
import ./shell { Shell }
import ./timeline { Timeline }
import ./wording

view ProposalScreen(id: Text) at "/introductions/{id}" in Shell {
  live intro = await Server.introductions.one(id)
  live passed = await Server.history.around(id)

  <title>"{@intro.giver.name} and {@intro.receiver.name} · Ask Them First"</title>
  <header class="proposal-header">
    <hgroup>
      <h1>"{@intro.giver.name} and {@intro.receiver.name}"</h1>
      <p><Status intro={@intro}/></p>
    </hgroup>
  </header>
  <div class="with-aside">
    <div class="stack">
      if @intro.my_part is not :connector { <SayHello other={wording.other_person(@intro)}/> }
      <ProposalCard intro={@intro}>
        if @intro.may_answer { <AnswerButtons intro={@intro}/> }
        if @intro.may_withdraw { <WithdrawButton intro={@intro}/> }
      </ProposalCard>
      <HistoryList passed={@passed}/>
    </div>
    <aside class="card stack"><h2>"Where it stands"</h2><Timeline intro={@intro}/></aside>
  </div>
}

// The server sends an address only once both have said yes.
view SayHello(other: Contact) {
  if other.email is some(email) {
    <div class="card row hello">
      <div>
        <h2>"You've both said yes"</h2>
        <p>"You can reach {other.name} at " <strong>{email}</strong></p>
      </div>
      <a class="button primary end" href="mailto:{email}"><Icon name={icons.mail}/>"Say hello"</a>
    </div>
  }
}

view WithdrawButton(intro: Introduction) {
  live decision = calls.deciding_on(intro.stage)
  live is_hidden = intro.stage is :asking_giver

  action withdraw() {
    skip if running

    effect = if @is_hidden { "will never hear of it" } else { "will be told too" }
    detail = if intro.stage is :in_line {
      "It won't count toward {intro.giver.name}'s limit, and neither of them will ever hear of it."
    } else {
      "It will still count toward {intro.giver.name}'s limit. {intro.receiver.name} {effect}."
    }

    if await dialog.confirm(
      "Withdraw this proposal?",
      detail: detail,
      accept: "Withdraw it",
      is_destructive: true,
    ) {
      await Server.proposing.withdraw(intro.id, @decision.seen)
    }
  }

  <footer class="row">
    <button on.click={withdraw()}>"Withdraw"</button>
    if intro.stage is :in_line {
      <p class="assurance end"><Icon name={icons.lock}/>"So far, only you can see this."</p>
    } else if @is_hidden {
      <p class="assurance end">
        <Icon name={icons.lock}/>"{intro.receiver.name} can't see this yet."
      </p>
    }
  </footer>
}
