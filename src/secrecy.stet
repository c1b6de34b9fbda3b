// Who may know what, as NOTES.md puts it. Only claims use this. It calls none of the code that they
// judge, so that one slip can't change both.
import server/members { Members }
import server/private_rows { Private }
import ./account
import ./proposal { Answer, Names, Party, Pitch, Proposal }
import ./state { State }

// Rule 1.
pub spec fn may_know_of(saved: Proposal, person_id: Str) -> Bool {
  has_reached_giver = saved.turn is none | some(:asked(_))
  person_id == saved.pitch.connector_id
    or (has_reached_giver and person_id == saved.pitch.giver_id)
    or (has_reached_giver
      and person_id == saved.pitch.receiver_id
      and saved.giver_answer?.is_yes == true)
}

pub spec fn saved_under(db: State, id: Str) -> Proposal? {
  stored = try db.proposals.row(id)
  stored.read(private_rows.read_as(stored.owner))
}

pub spec fn others_are_unchanged(before: State, after: State, id: Str) -> Bool {
  every other: Text {
    other == id or saved_under(after, other) == saved_under(before, other)
  }
}

// Whether there's such a proposal, and it has been put to this person.
pub spec fn was_put_to(db: State, id: Str, person_id: Str) -> Bool {
  saved_under(db, id) is some(saved)
    and may_know_of(saved, person_id)
    and person_id != saved.pitch.connector_id
}

pub spec fn was_sent_by(db: State, id: Str, person_id: Str) -> Bool {
  saved_under(db, id) is some(saved) and person_id == saved.pitch.connector_id
}

pub spec fn is_known_to(db: State, id: Str, person_id: Str) -> Bool {
  saved_under(db, id) is some(saved) and may_know_of(saved, person_id)
}

// Rule 12. A proposal's giver and receiver are never the same person.
pub spec fn is_between(db: State, id: Str, one_id: Str, other_id: Str) -> Bool {
  saved_under(db, id)?.pitch is some(pitch)
    and (pitch.giver_id == one_id or pitch.giver_id == other_id)
    and (pitch.receiver_id == one_id or pitch.receiver_id == other_id)
}

pub spec fn is_in_line_for(db: State, id: Str, giver_id: Str) -> Bool {
  saved_under(db, id) is some(saved)
    and saved.pitch.giver_id == giver_id
    and saved.turn is some(:awaited)
    and saved.withdrawn_at is none
}

// Rule 13.
pub spec fn who_has_left(saved: Proposal, accounts: Members) -> Party? {
  if saved.stage() is not (:asking_giver | :asking_receiver) { return none }
  if has_left(accounts, saved.pitch.giver_id) { return :giver }
  if has_left(accounts, saved.pitch.receiver_id) { :receiver } else { none }
}

spec fn has_left(accounts: Members, id: Str) -> Bool {
  member = accounts.get(id) else return true
  member.disabled or member.invited
}

// A proposal's people and how far it has got, with all of its words and addresses blanked out.
pub spec fn outline(saved: Proposal) -> Proposal {
  Proposal {
    pitch: Pitch { ..saved.pitch, topic: "-", reason: "-" },
    giver_answer: saved.giver_answer.map(answer => Answer { ..answer, note: "", email: "" }),
    receiver_answer: saved.receiver_answer.map(answer => Answer { ..answer, note: "", email: "" }),
    withdrawn_at: saved.withdrawn_at,
    turn: saved.turn,
  }
}

// Rule 11. Whether these are what a proposal's people are called, and what they do, in `db`.
pub spec fn are_present(names: Names, db: State, pitch: Pitch) -> Bool {
  names.connector == account.name_of(db, pitch.connector_id)
    and names.giver == account.name_of(db, pitch.giver_id)
    and names.receiver == account.name_of(db, pitch.receiver_id)
    and names.giver_business == (db.profiles.row(pitch.giver_id)?.business else "")
    and names.receiver_business == (db.profiles.row(pitch.receiver_id)?.business else "")
}

// Rules 1 and 10. This is a proposal without the addresses, the notes and the wait in line that are
// kept from a reader.
pub spec fn censored_for(saved: Proposal, reader_id: Str) -> Proposal {
  known = if reader_id == saved.pitch.connector_id { saved } else { as_if_asked_at_once(saved) }
  Proposal {
    ..known,
    giver_answer: saved.giver_answer.map(
      answer => censored_answer(saved, answer, saved.pitch.giver_id, reader_id)
    ),
    receiver_answer: saved.receiver_answer.map(
      answer => censored_answer(saved, answer, saved.pitch.receiver_id, reader_id)
    ),
  }
}

spec fn as_if_asked_at_once(saved: Proposal) -> Proposal {
  some(:asked(made_at)) = saved.turn else return saved
  Proposal { ..saved, pitch: Pitch { ..saved.pitch, made_at }, turn: none }
}

spec fn censored_answer(saved: Proposal, answer: Answer, author_id: Str, reader_id: Str) -> Answer {
  both_said_yes = saved.giver_answer?.is_yes == true and saved.receiver_answer?.is_yes == true
  is_kept_from_reader =
    not answer.is_yes and reader_id != author_id and reader_id != saved.pitch.connector_id
  Answer {
    ..answer,
    note: if is_kept_from_reader { "" } else { answer.note },
    email: if both_said_yes { answer.email } else { "" },
  }
}
