// Proposals as each of their three people may read them.
import fields
import server/backend { Now, Request, User }
import server/members { Members }
import ./access { Opened }
import ./account
import ./line { Place }
import ./naming
import ./proposal { Answer, Lapse, Names, Party, Pitch, Proposal, Stage }
import ./secrecy
import ./state { database, State }

pub data Contact { name: Text, business: Text, email: Text? }
pub data Reply { is_yes: Bool, note: Text, at: Moment }

// What its connector is told about a proposal that joined a line. It has a place only while it's
// there.
pub data Wait { place: Place? = none, lapse: Lapse? = none, lapsed_at: Moment? = none }

pub data Introduction {
  key id: Text,
  my_part: Party,
  stage: Stage,
  who_left: Party?,  // While it's waiting for an answer, this is its giver or receiver if disabled.
  connector_name: Text,
  giver: Contact,
  receiver: Contact,
  topic: Text,
  reason: Text,
  proposed_at: Moment,  // For all but its connector, this is when the giver was asked.
  asked_at: Moment?,
  wait: Wait?,
  giver_reply: Reply?,
  receiver_reply: Reply?,
  withdrawn_at: Moment?,
  may_answer: Bool,
  may_withdraw: Bool,
}

// The page shows these in a table.
pub Contact is fields.Fields
pub Reply is fields.Fields
pub Wait is fields.Fields
pub Introduction is fields.Fields

// A query that's given the State can't see the accounts, so these get both for themselves. Each
// claims to return just what a function below does, which has the claims about what's shown.
export query one(user: User, request: Request, now: Now, id: Text) -> Introduction {
  claim if succeeds {
    any look_up(_, _, reader, asked, _) returned found {
      reader.id == user.id and asked == id and result == found
    }
  }

  accounts = database.members()
  database.read(request, db => look_up(db, accounts, user, id, now))
}

export query inbox(user: User, request: Request) -> List<Introduction> {
  claim if succeeds {
    any put_to(_, _, reader) returned found { reader.id == user.id and result == found }
  }

  accounts = database.members()
  database.read(request, db => put_to(db, accounts, user))
}

export query sent(user: User, request: Request, now: Now) -> List<Introduction> {
  claim if succeeds {
    any sent_by(_, _, reader, _) returned found { reader.id == user.id and result == found }
  }

  accounts = database.members()
  database.read(request, db => sent_by(db, accounts, user, now))
}

// How many proposals are waiting for the user's answer.
export query waiting_count(user: User, request: Request) -> Int {
  inbox(user, request).count(intro => intro.may_answer)
}

export query has_sent(user: User, db: State) -> Bool { not access.sent_ids(db, user).is_empty() }

fn put_to(db: State, accounts: Members, user: User) -> List<Introduction> {
  claim succeeds  // A refusal would be a sign of a hidden proposal.
  claim if succeeds {
    every id: Text {
      result.any(it => it.id == id) == secrecy.was_put_to(db, id, user.id)
    }
  }

  claim if succeeds {
    every shown in result { is_fit_to_show(db, accounts, shown, user.id) }
  }

  // One that waited in line goes by when it was asked, and not by its id.
  access.inbox_ids(db, user)
    .map(id => describe(db, accounts, id, access.find(db, user, id), none))
    .sorted_by(it => -it.proposed_at.ms())
}

fn sent_by(db: State, accounts: Members, user: User, now: Moment) -> List<Introduction> {
  claim succeeds
  claim if succeeds {
    every id: Text {
      result.any(it => it.id == id) == secrecy.was_sent_by(db, id, user.id)
    }
  }

  claim if succeeds {
    every shown in result { is_fit_to_show(db, accounts, shown, user.id) }
  }

  look_up_each(db, accounts, user, access.sent_ids(db, user), now)
}

// No field of what's shown depends on a note, an address or a wait that's kept from the reader, and
// they get all of the others, each beside the right person.
pub spec fn is_fit_to_show(
  db: State,
  accounts: Members,
  shown: Introduction,
  reader_id: Str,
) -> Bool {
  saved = secrecy.saved_under(db, shown.id) else return false
  readable = secrecy.censored_for(saved, reader_id)
  saved.pitch.id_of(shown.my_part) == reader_id
    and shown == describe(
      db,
      accounts,
      shown.id,
      Opened { party: shown.my_part, proposal: readable },
      shown.wait?.place,
    )
    and shown.stage == saved.stage()
    and shown.who_left == secrecy.who_has_left(saved, accounts)
    and has_its_names(db, shown, saved.pitch)
    and shown.reason == saved.pitch.reason
    and shown.giver_reply?.note == readable.giver_answer?.note
    and shown.receiver_reply?.note == readable.receiver_answer?.note
    and (saved.stage() is not :introduced
      or (shown.giver.email == saved.giver_answer?.email
        and shown.receiver.email == saved.receiver_answer?.email))
}

// They're the ones that the proposal has kept, or the present ones if it's too old to have any.
spec fn has_its_names(db: State, shown: Introduction, pitch: Pitch) -> Bool {
  names = Names {
    connector: shown.connector_name,
    giver: shown.giver.name,
    giver_business: shown.giver.business,
    receiver: shown.receiver.name,
    receiver_business: shown.receiver.business,
  }

  if pitch.names is some(kept) { names == kept } else { secrecy.are_present(names, db, pitch) }
}

pub fn look_up_each(
  db: State,
  accounts: Members,
  user: User,
  ids: [Text],
  now: Moment,
) -> List<Introduction> {
  claim succeeds == ids.all(id => secrecy.is_known_to(db, id, user.id))
  claim if succeeds {
    result.size == ids.size and every i in 0..ids.size {
      result[i].id == ids[i] and is_fit_to_show(db, accounts, result[i], user.id)
    }
  }

  // A proof can't follow `map` here, since finding a place searches an index, which may panic.
  var found = List<Introduction>()
  for done, id in ids {
    invariant found.size == done
    invariant every i in 0..done {
      found[i].id == ids[i] and is_fit_to_show(db, accounts, found[i], user.id)
    }

    invariant every id_done in ids[..done] { secrecy.is_known_to(db, id_done, user.id) }

    found.push(look_up(db, accounts, user, id, now))
  }

  found
}

pub fn look_up(db: State, accounts: Members, user: User, id: Str, now: Moment) -> Introduction {
  claim succeeds == (secrecy.was_put_to(db, id, user.id) or secrecy.was_sent_by(db, id, user.id))
  claim if succeeds {
    result.id == id and is_fit_to_show(db, accounts, result, user.id)
  }

  opened = access.find(db, user, id)
  place = if opened.proposal.is_in_line() {
    line.place_of(db, opened.proposal.pitch.giver_id, id, now)
  } else {
    none
  }

  describe(db, accounts, id, opened, place)
}

fn describe(db: State, accounts: Members, id: Str, opened: Opened, place: Place?) -> Introduction {
  // No address is given out until both have said yes.
  claim if result.giver.email is not none or result.receiver.email is not none {
    opened.proposal.giver_answer?.is_yes == true and opened.proposal.receiver_answer?.is_yes == true
  }

  // The giver never reads why the receiver said no.
  claim if opened.party is :giver and opened.proposal.receiver_answer?.is_yes == false {
    result.receiver_reply?.note == ""
  }

  // Only the connector is told of a line.
  claim if opened.party is not :connector { result.wait is none }

  Proposal { pitch, giver_answer, receiver_answer, withdrawn_at, .. } = opened.proposal
  (stage, names) = (opened.proposal.stage(), naming.names_in(db, pitch))
  (is_connector, asked_at) = (opened.party is :connector, opened.proposal.asked_at())
  who_left = absentee(opened.proposal, accounts)
  Introduction {
    id,
    my_part: opened.party,
    stage,
    who_left,
    connector_name: names.connector,
    giver: contact(names.giver, names.giver_business, giver_answer, stage),
    receiver: contact(names.receiver, names.receiver_business, receiver_answer, stage),
    topic: pitch.topic,
    reason: pitch.reason,
    proposed_at: if not is_connector and asked_at is some(at) { at } else { pitch.made_at },
    asked_at,
    wait: if is_connector { wait_of(opened.proposal, place) } else { none },
    giver_reply: giver_answer.map(answer => reply(answer, :giver, opened.party)),
    receiver_reply: receiver_answer.map(answer => reply(answer, :receiver, opened.party)),
    withdrawn_at,
    may_answer: opened.proposal.waiting_for() == opened.party and who_left is none,
    may_withdraw: access.may_withdraw(opened.proposal, opened.party),
  }
}

fn absentee(saved: Proposal, accounts: Members) -> Party? {
  if saved.waiting_for() is none { return none }
  if not account.is_active(accounts.get(saved.pitch.giver_id)) { return :giver }
  if not account.is_active(accounts.get(saved.pitch.receiver_id)) { return :receiver }
  none
}

fn wait_of(saved: Proposal, place: Place?) -> Wait? {
  match try saved.turn {
    :awaited => Wait { place }
    :asked(_) => Wait {}
    :lapsed(lapse, lapsed_at) => Wait { lapse, lapsed_at }
  }
}

fn contact(name: Str, business: Str, answer: Answer?, stage: Stage) -> Contact {
  Contact { name, business, email: if stage is :introduced { answer?.email } else { none } }
}

fn reply(answer: Answer, author: Party, reader: Party) -> Reply {
  may_read = access.may_read_note(answer, author, reader)
  Reply { is_yes: answer.is_yes, note: if may_read { answer.note } else { "" }, at: answer.at }
}
