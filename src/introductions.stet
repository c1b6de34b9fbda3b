// Proposals as each of their three people may read them.
import fields
import server/backend { User }
import ./access { Opened }
import ./naming
import ./proposal { Answer, Names, Party, Pitch, Proposal, Stage }
import ./secrecy
import ./state { State }

pub data Contact { name: Text, business: Text, email: Text? }
pub data Reply { is_yes: Bool, note: Text, at: Moment }

pub data Introduction {
  key id: Text,
  my_part: Party,
  stage: Stage,
  connector_name: Text,
  giver: Contact,
  receiver: Contact,
  topic: Text,
  reason: Text,
  proposed_at: Moment,
  asked_at: Moment?,
  giver_reply: Reply?,
  receiver_reply: Reply?,
  withdrawn_at: Moment?,
  may_answer: Bool,
  may_withdraw: Bool,
}

// The page shows these in a table.
pub Contact is fields.Fields
pub Reply is fields.Fields
pub Introduction is fields.Fields

export query one(user: User, db: State, id: Text) -> Introduction {
  claim succeeds == (secrecy.was_put_to(db, id, user.id) or secrecy.was_sent_by(db, id, user.id))
  claim if succeeds { is_fit_to_show(db, result, user.id) }

  look_up(db, user, id)
}

export query inbox(user: User, db: State) -> List<Introduction> {
  claim succeeds  // A refusal would be a sign of a hidden proposal.
  claim if succeeds {
    every id: Text {
      result.any(it => it.id == id) == secrecy.was_put_to(db, id, user.id)
    }
  }

  claim if succeeds {
    every shown in result { is_fit_to_show(db, shown, user.id) }
  }

  access.inbox_ids(db, user).map(id => look_up(db, user, id))
}

export query sent(user: User, db: State) -> List<Introduction> {
  claim succeeds
  claim if succeeds {
    every id: Text {
      result.any(it => it.id == id) == secrecy.was_sent_by(db, id, user.id)
    }
  }

  claim if succeeds {
    every shown in result { is_fit_to_show(db, shown, user.id) }
  }

  access.sent_ids(db, user).map(id => look_up(db, user, id))
}

// How many proposals are waiting for the user's answer.
export query waiting_count(user: User, db: State) -> Int {
  inbox(user, db).count(intro => intro.may_answer)
}

export query has_sent(user: User, db: State) -> Bool { not access.sent_ids(db, user).is_empty() }

// No field of what's shown depends on a note or an address that's kept from the reader, and they
// get all of the others, each beside the right person.
spec fn is_fit_to_show(db: State, shown: Introduction, reader_id: Str) -> Bool {
  saved = secrecy.saved_under(db, shown.id) else return false
  readable = secrecy.censored_for(saved, reader_id)
  saved.pitch.id_of(shown.my_part) == reader_id
    and shown == describe(db, shown.id, Opened { party: shown.my_part, proposal: readable })
    and shown.stage == saved.stage()
    and has_its_names(db, shown, saved.pitch)
    and shown.reason == saved.pitch.reason
    and shown.giver_reply?.note == readable.giver_answer?.note
    and shown.receiver_reply?.note == readable.receiver_answer?.note
    and (saved.stage() is not :introduced
      or (shown.giver.email == saved.giver_answer?.email
        and shown.receiver.email == saved.receiver_answer?.email))
}

// They're the ones that the proposal has kept, or the present ones if it's too old to have any.
spec fn has_its_names(db: State, shown: Introduction, pitch: Pitch) -> Bool {
  names = Names {
    connector: shown.connector_name,
    giver: shown.giver.name,
    giver_business: shown.giver.business,
    receiver: shown.receiver.name,
    receiver_business: shown.receiver.business,
  }

  if pitch.names is some(kept) { names == kept } else { secrecy.are_present(names, db, pitch) }
}

fn look_up(db: State, user: User, id: Str) -> Introduction {
  describe(db, id, access.find(db, user, id))
}

fn describe(db: State, id: Str, opened: Opened) -> Introduction {
  // No address is given out until both have said yes.
  claim if result.giver.email is not none or result.receiver.email is not none {
    opened.proposal.giver_answer?.is_yes == true and opened.proposal.receiver_answer?.is_yes == true
  }

  // The giver never reads why the receiver said no.
  claim if opened.party is :giver and opened.proposal.receiver_answer?.is_yes == false {
    result.receiver_reply?.note == ""
  }

  Proposal { pitch, giver_answer, receiver_answer, withdrawn_at, .. } = opened.proposal
  (stage, names) = (opened.proposal.stage(), naming.names_in(db, pitch))
  Introduction {
    id,
    my_part: opened.party,
    stage,
    connector_name: names.connector,
    giver: contact(names.giver, names.giver_business, giver_answer, stage),
    receiver: contact(names.receiver, names.receiver_business, receiver_answer, stage),
    topic: pitch.topic,
    reason: pitch.reason,
    proposed_at: pitch.made_at,
    asked_at: opened.proposal.asked_at(),
    giver_reply: giver_answer.map(answer => reply(answer, :giver, opened.party)),
    receiver_reply: receiver_answer.map(answer => reply(answer, :receiver, opened.party)),
    withdrawn_at,
    may_answer: opened.proposal.waiting_for() == opened.party,
    may_withdraw: access.may_withdraw(opened.proposal, opened.party),
  }
}

fn contact(name: Str, business: Str, answer: Answer?, stage: Stage) -> Contact {
  Contact { name, business, email: if stage is :introduced { answer?.email } else { none } }
}

fn reply(answer: Answer, author: Party, reader: Party) -> Reply {
  may_read = access.may_read_note(answer, author, reader)
  Reply { is_yes: answer.is_yes, note: if may_read { answer.note } else { "" }, at: answer.at }
}
