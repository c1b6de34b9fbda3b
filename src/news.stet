// The email that tells a proposal's people that it has moved on. It has only names and a link, so a
// reason or a note never leaves the app.
import error
import json { Json }
import smtp
import server/backend { Tx }
import server/jobs
import server/mail
import server/members
import ./access
import ./mail_settings { Mailer }
import ./naming
import ./proposal { Names, Proposal }
import ./secrecy
import ./state { database, State }

data News { to_id: Text, proposal_id: Text, subject: Text, sentence: Text }

News is Json { is_saved = true }

data Outbox {}

Outbox is jobs.Queue {
  name = "news"
  Value = News
}

// Call this in the change that saves the proposal. It tells all who may see it, apart from the one
// who made the change.
pub fn announce(db: State, edit tx: Tx, proposal_id: Str, saved: Proposal) {
  proved require secrecy.saved_under(db, proposal_id) == saved

  for to_id in access.audience(saved) {
    if to_id != tx.user_id { queue(db, edit tx, compose(db, proposal_id, saved, to_id)) }
  }
}

// All news is queued here (see main.stet), so whatever is added later has to prove this too.
fn queue(_db: State, edit tx: Tx, news: News) {
  proved require secrecy.saved_under(_db, news.proposal_id) is some(saved)
    and secrecy.may_know_of(saved, news.to_id)

  // It could have been written without reading the topic, the reason, a note or an address.
  proved require secrecy.saved_under(_db, news.proposal_id) is some(saved)
    and news == compose(_db, news.proposal_id, secrecy.outline(saved), news.to_id)

  // If the proposal has kept its names, it would read the same whatever anyone was called now.
  proved require if secrecy.saved_under(_db, news.proposal_id) is some(saved)
      and saved.pitch.names is not none {
    every other_db: State {
      news == compose(other_db, news.proposal_id, saved, news.to_id)
    }
  }

  Outbox {}.add(edit tx, news.to_id, news)
}

fn compose(db: State, proposal_id: Str, saved: Proposal, to_id: Str) -> News {
  News { to_id, proposal_id, subject: subject(saved, to_id), sentence: sentence(db, saved, to_id) }
}

fn subject(saved: Proposal, to_id: Str) -> Str {
  if saved.waiting_for() is some(party) and saved.pitch.id_of(party) == to_id {
    "An introduction is waiting for your answer"
  } else {
    "News of an introduction"
  }
}

fn sentence(db: State, saved: Proposal, to_id: Str) -> Text {
  Names { connector, giver, receiver, .. } = naming.names_in(db, saved.pitch)
  match saved.stage() {
    :in_line => "Your proposal that {giver} help {receiver} is in line."
    :not_asked => "Your proposal that {giver} help {receiver} has lapsed, and neither will be told."
    :asking_giver if to_id == saved.pitch.connector_id =>
      "Your proposal's turn has come, and {giver} has been asked to help {receiver}."
    :asking_giver =>
      "{connector} asks if you'd help {receiver}, who hears nothing unless you say yes."
    :asking_receiver => "{giver} is happy to help {receiver}, as {connector} proposed."
    :introduced => "{giver} and {receiver} have both said yes."
    :giver_declined => "{giver} has declined to be introduced to {receiver}, who won't be told."
    :receiver_declined => "{receiver} has declined to be introduced to {giver}."
    :withdrawn => "{connector} has withdrawn the proposal to introduce {giver} and {receiver}."
  }
}

// Sends the news until the server stops. account_mail.stet logs what's wrong with the settings.
pub fn send_queued() {
  mailer = mail_settings.mailer() catch _ { return }
  site_url = mail_settings.site_url() catch _ { return }
  Outbox {}.run_calls(database, :one_peer, job => send(mailer, site_url, job))
}

fn send(mailer: Mailer, site_url: Href, job: jobs.Job<News>) {
  // The news goes to the address of the member whom it was queued for, and to nobody else.
  claim before mail.try_send_smtp(_, _, message) {
    any members.Members.get(_, id) returned some(member) {
      id == job.value.to_id
        and message.to.size == 1
        and smtp.Address.parse_international(member.name) == message.to[0].address
        and message.cc.is_empty()
        and message.bcc.is_empty()
    }
  }

  // Nothing is added to it but a link.
  claim before mail.try_send_smtp(_, _, message) {
    message.subject == job.value.subject
      and message.text == "{job.value.sentence}\n\n{link_to(site_url, job.value.proposal_id)}\n"
      and message.html is none
      and message.attachments.is_empty()
  }

  claim never uses Net.connect except [mail.try_send_smtp]

  member = database.members().get(job.value.to_id) else return
  if member.disabled { return }
  address =
    smtp.Address.parse_international(member.name) else fail jobs.give_up(error.other("bad address"))

  link = link_to(site_url, job.value.proposal_id)
  message = smtp.Mail {
    sender: smtp.Mailbox { name: "Ask Them First", address: mailer.sender },
    to: [smtp.Mailbox { name: "", address }],
    subject: job.value.subject,
    text: "{job.value.sentence}\n\n{link}\n",
  }

  jobs.require_sent(mail.try_send_smtp(mailer.relay, job.idempotency_key, message))
}

fn link_to(site_url: Href, proposal_id: Str) -> Href { "{site_url}/introductions/{proposal_id}" }
