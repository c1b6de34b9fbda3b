// What the page is sent about a proposal, which depends on who is reading.
import fields
import server/members { Members }
import ./access { Opened }
import ./account
import ./line { Place }
import ./naming
import ./proposal { Answer, Lapse, Party, Proposal, Stage }
import ./viewer { Viewer }

pub data Contact { name: Text, business: Text, email: Text? }
pub data Reply { is_yes: Bool, note: Text, at: Moment }

// What its connector is told about a proposal that joined a line. It has a place only while it's
// there.
pub data Wait { place: Place? = none, lapse: Lapse? = none, lapsed_at: Moment? = none }

pub data Introduction {
  key id: Text,
  my_part: Party,
  stage: Stage,
  who_left: Party?,  // While it's waiting for an answer, this is its giver or receiver if disabled.
  connector_name: Text,
  giver: Contact,
  receiver: Contact,
  topic: Text,
  reason: Text,
  proposed_at: Moment,  // For all but its connector, this is when the giver was asked.
  asked_at: Moment?,
  wait: Wait?,
  giver_reply: Reply?,
  receiver_reply: Reply?,
  withdrawn_at: Moment?,
  may_answer: Bool,
  may_withdraw: Bool,
}

// What has passed between two people. `more` is how many older ones there are.
pub data History { newest: List<Introduction>, more: Int }

// The page shows these in a table.
pub Contact is fields.Fields
pub Reply is fields.Fields
pub Wait is fields.Fields
pub Introduction is fields.Fields

pub fn describe(viewer: Viewer, id: Str, opened: Opened, place: Place?) -> Introduction {
  // No address is given out until both have said yes.
  claim if result.giver.email is not none or result.receiver.email is not none {
    opened.proposal.giver_answer?.is_yes == true and opened.proposal.receiver_answer?.is_yes == true
  }

  // The giver never reads why the receiver said no.
  claim if opened.party is :giver and opened.proposal.receiver_answer?.is_yes == false {
    result.receiver_reply?.note == ""
  }

  // Only the connector is told of a line.
  claim if opened.party is not :connector { result.wait is none }

  Proposal { pitch, giver_answer, receiver_answer, withdrawn_at, .. } = opened.proposal
  (stage, names) = (opened.proposal.stage(), naming.names_in(viewer.db, pitch))
  (is_connector, asked_at) = (opened.party is :connector, opened.proposal.asked_at())
  who_left = absentee(opened.proposal, viewer.accounts)
  Introduction {
    id,
    my_part: opened.party,
    stage,
    who_left,
    connector_name: names.connector,
    giver: contact(names.giver, names.giver_business, giver_answer, stage),
    receiver: contact(names.receiver, names.receiver_business, receiver_answer, stage),
    topic: pitch.topic,
    reason: pitch.reason,
    proposed_at: if not is_connector and asked_at is some(at) { at } else { pitch.made_at },
    asked_at,
    wait: if is_connector { wait_of(opened.proposal, place) } else { none },
    giver_reply: giver_answer.map(answer => reply(answer, :giver, opened.party)),
    receiver_reply: receiver_answer.map(answer => reply(answer, :receiver, opened.party)),
    withdrawn_at,
    may_answer: opened.proposal.waiting_for() == opened.party and who_left is none,
    may_withdraw: access.may_withdraw(opened.proposal, opened.party),
  }
}

fn absentee(saved: Proposal, accounts: Members) -> Party? {
  if saved.waiting_for() is none { return none }
  if not account.is_active(accounts.get(saved.pitch.giver_id)) { return :giver }
  if not account.is_active(accounts.get(saved.pitch.receiver_id)) { return :receiver }
  none
}

fn wait_of(saved: Proposal, place: Place?) -> Wait? {
  match try saved.turn {
    :awaited => Wait { place }
    :asked(_) => Wait {}
    :lapsed(lapse, lapsed_at) => Wait { lapse, lapsed_at }
  }
}

fn contact(name: Str, business: Str, answer: Answer?, stage: Stage) -> Contact {
  Contact { name, business, email: if stage is :introduced { answer?.email } else { none } }
}

fn reply(answer: Answer, author: Party, reader: Party) -> Reply {
  may_read = access.may_read_note(answer, author, reader)
  Reply { is_yes: answer.is_yes, note: if may_read { answer.note } else { "" }, at: answer.at }
}
