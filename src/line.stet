// Each member's line, in which proposals wait until the member has room.
import ./allowance
import ./state { State }

// When a new proposal would be asked if it joined the line now, or none during a pause.
pub fn expected_at_back(db: State, member_id: Str, now: Moment) -> Moment? {
  expected_behind(db, member_id, db.line_for(member_id).size, now)
}

fn expected_behind(db: State, member_id: Str, ahead: Size, now: Moment) -> Moment? {
  allowance.expected_turn(db.times_asked(member_id), db.profile_of(member_id).limit, now, ahead)
}
