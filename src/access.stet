// Who may see a proposal, and do what to it. Saved proposals are private, and `open` is the only
// way for a query or a mutation to look inside one.
import calls
import server/backend { User }
import server/private_rows { Private }
import ./proposal { Answer, Party, Proposal }
import ./secrecy
import ./state { State }

// A proposal, and the part that the user has in it.
pub data Opened { party: Party, proposal: Proposal }

// Returns none if the user may not know that this proposal exists. Their role makes no difference.
pub fn open(user: User, stored: Private<Proposal>) -> Opened? {
  claim if result is some(opened) {
    stored == Private(stored.owner, opened.proposal)
      and part_in(opened.proposal, user.id) == opened.party
  }

  // The receiver never gets a proposal that the giver has declined or not yet answered.
  claim if result is some(opened) and opened.proposal.pitch.receiver_id == user.id {
    opened.proposal.giver_answer is some(answer) and answer.is_yes
  }

  // Only its connector gets one that hasn't been put to the giver.
  claim if result is some(opened) and opened.proposal.pitch.connector_id != user.id {
    opened.proposal.turn is none | some(:asked(_))
  }

  saved = try stored.read(private_rows.read_as(stored.owner))
  Opened { party: try part_in(saved, user.id), proposal: saved }
}

fn part_in(saved: Proposal, user_id: Str) -> Party? {
  claim (result == :connector) == (user_id == saved.pitch.connector_id)
  claim (result == :giver) == (user_id == saved.pitch.giver_id and saved.was_asked())
  claim (result == :receiver)
    == (user_id == saved.pitch.receiver_id
      and saved.was_asked()
      and saved.giver_answer?.is_yes == true)

  if user_id == saved.pitch.connector_id { return :connector }
  if not saved.was_asked() { return none }
  if user_id == saved.pitch.giver_id { return :giver }
  if user_id == saved.pitch.receiver_id and saved.giver_said_yes() { return :receiver }
  none
}

// The ids of the people who may be told about this proposal.
pub fn audience(saved: Proposal) -> List<Text> {
  claim every id in result { part_in(saved, id) is not none }
  claim every id: Text { result.has(id) == secrecy.may_know_of(saved, id) }

  if not saved.was_asked() { return [saved.pitch.connector_id] }
  var ids: List<Text> = [saved.pitch.connector_id, saved.pitch.giver_id]
  if saved.giver_said_yes() { ids.push(saved.pitch.receiver_id) }
  ids
}

// A proposal that's hidden from the user is refused just as one that doesn't exist is.
pub fn find(db: State, user: User, id: Str) -> Opened {
  claim succeeds
    == (secrecy.saved_under(db, id) is some(saved) and secrecy.may_know_of(saved, user.id))
  claim if succeeds {
    secrecy.saved_under(db, id) is some(found)
      and identical(found, result.proposal)
      and result.proposal.pitch.id_of(result.party) == user.id
  }

  if db.proposals.get(id) is some(stored) and open(user, stored) is some(opened) { return opened }
  fail calls.not_found("There's no such proposal.")
}

// The ids of the proposals that have been put to the user, newest first.
pub fn inbox_ids(db: State, user: User) -> List<Text> {
  // The index decides for itself who has been asked, so this holds it to the same rule as `open`.
  claim every id: Text { result.has(id) == secrecy.was_put_to(db, id, user.id) }

  db.proposals.all_with_key(it => it.inbox, user.id).reversed().keys()
}

// The ids of the proposals that the user has made, newest first.
pub fn sent_ids(db: State, user: User) -> List<Text> {
  claim every id: Text { result.has(id) == secrecy.was_sent_by(db, id, user.id) }

  db.proposals.all_with_key(it => it.sent, user.id).reversed().keys()
}

pub fn check_may_answer(saved: Proposal, party: Party) {
  claim succeeds == (saved.waiting_for() == party)

  if party is :connector { fail calls.forbidden("You can't answer for someone else.") }
  if saved.stage() is :withdrawn {
    fail calls.invalid("This has been withdrawn, so there's nothing to answer.")
  }

  if saved.waiting_for() != party { fail calls.invalid("You've already answered this.") }
}

pub fn may_withdraw(saved: Proposal, party: Party) -> Bool {
  party is :connector and saved.is_open()
}

pub fn check_may_withdraw(saved: Proposal, party: Party) {
  claim succeeds == may_withdraw(saved, party)

  if party is not :connector {
    fail calls.forbidden("Only its connector can withdraw a proposal.")
  }

  if not saved.is_open() {
    fail calls.invalid("This is already closed, so it can't be withdrawn.")
  }
}

// A note that comes with a no is only for the connector.
pub fn may_read_note(answer: Answer, author: Party, reader: Party) -> Bool {
  answer.is_yes or reader == author or reader is :connector
}
