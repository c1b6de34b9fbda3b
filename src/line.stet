// Each member's line, in which proposals wait until the member has room.
import fields
import server/backend { Tx }
import server/jobs
import server/private_rows
import ./account
import ./allowance
import ./news
import ./proposal { Lapse, Pitch, Proposal }
import ./roles
import ./state { database, State }

// `number` is 1 at the front of the line. There's no date during a pause.
pub data Place { number: Int, expected_at: Moment? }

// The page shows this in a table.
pub Place is fields.Fields

// Returns none if the proposal isn't in this member's line.
pub fn place_of(db: State, member_id: Str, id: Str, now: Moment) -> Place? {
  ahead = try db.line_for(member_id).find(id)
  Place { number: ahead + 1, expected_at: expected_behind(db, member_id, ahead, now) }
}

// When a new proposal would be asked if it joined the line now, or none during a pause.
pub fn expected_at_back(db: State, member_id: Str, now: Moment) -> Moment? {
  expected_behind(db, member_id, db.line_for(member_id).size, now)
}

fn expected_behind(db: State, member_id: Str, ahead: Size, now: Moment) -> Moment? {
  allowance.expected_turn(db.times_asked(member_id), db.profile_of(member_id).limit, now, ahead)
}

// Call this in any change that adds to a member's line, or changes their limit.
pub fn book_next_turn(edit db: State, member_id: Str, now: Moment) {
  // A step of `when_due` has to change its time, even if there's another opening already.
  opening = expected_behind(db, member_id, 0, now + 1ms)
  if opening is some(at) and not db.line_for(member_id).is_empty() {
    db.turns.put(member_id, at)
  } else {
    db.turns.remove(member_id)
  }
}

// Gives each proposal its turn, until the server stops.
pub fn take_turns() {
  jobs.when_due(database, db => db.turns.times(it => it.due), take_turn)
}

// Each turn is a change of its own, so the rules judge every one. A booking only says when to look.
fn take_turn(edit db: State, edit tx: Tx, giver_id: Str) {
  line = db.line_for(giver_id)
  if db.has_room(giver_id, tx.now) and line.first() is some(id) {
    stored = db.proposals.get(id) else panic("it's in line")
    saved = stored.read(private_rows.read_as(giver_id)) else panic("its giver owns its row")
    taken = match reason_to_lapse(db, tx, saved.pitch) {
      some(why) => Proposal { ..saved, turn: :lapsed(why, tx.now) }
      none => Proposal { ..saved, turn: :asked(tx.now) }
    }

    db.replace_proposal(id, taken)
    if taken.was_asked() { db.count_request(giver_id, tx.now) }
    news.announce(db, edit tx, id, taken)
  }

  book_next_turn(edit db, giver_id, tx.now)
}

// The connector's own reasons come first, so that a former one learns nothing about the others.
fn reason_to_lapse(db: State, tx: Tx, pitch: Pitch) -> Lapse? {
  connector = tx.members.get(pitch.connector_id)
  if not account.is_active(connector) { return :connector_left }
  if not roles.is_connector(connector?.role else 0) { return :connector_demoted }
  if not account.is_active(tx.members.get(pitch.giver_id)) { return :giver_left }
  if not account.is_active(tx.members.get(pitch.receiver_id)) { return :receiver_left }
  if db.profile_of(pitch.giver_id).spelling_of(pitch.topic) is none { return :topic_dropped }
  none
}
