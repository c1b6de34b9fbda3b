// The arithmetic of "so many requests in any thirty days". Throughout, `asked` has the time of each
// request that one member has had, in any order.

pub const thirty_days = 720h

// How many requests count against the limit at `now`. One from the future counts too, so that
// setting the clock back makes no room.
pub fn used(asked: [Moment], now: Moment) -> Int { asked.count(at => now < at + thirty_days) }

pub fn has_room(asked: [Moment], limit: Int, now: Moment) -> Bool { used(asked, now) < limit }

// The first moment, from `now` on, at which the member can be asked. It's none if they've paused.
// If they've lowered their limit, several requests may have to age out before then.
pub fn next_opening(asked: [Moment], limit: Int, now: Moment) -> Moment? {
  claim (result is none) == (limit <= 0)
  claim if result is some(opening) { now <= opening and has_room(asked, limit, opening) }
  claim if result is some(opening) {
    every earlier: Moment {
      if now <= earlier < opening { not has_room(asked, limit, earlier) }
    }
  }

  if limit <= 0 { return none }
  var moment = now
  while not has_room(asked, limit, moment) {
    invariant now <= moment
    invariant every earlier: Moment {
      if now <= earlier < moment { not has_room(asked, limit, earlier) }
    }

    moment = next_expiry(asked, moment)
  }

  moment
}

// When a proposal would be asked if `ahead` others were in line before it, or none during a pause.
// That assumes that the limit stays, and that each is asked at its first opening.
pub fn expected_turn(asked: [Moment], limit: Int, now: Moment, ahead: Size) -> Moment? {
  claim (result is none) == (limit <= 0)
  claim if ahead == 0 { result == next_opening(asked, limit, now) }
  claim if result is some(turn) {
    next_opening(asked, limit, now) is some(first) and first <= turn
  }

  var turn = try next_opening(asked, limit, now)
  var counting: List<Moment> = asked
  for _ in 0..ahead {
    // Dropping those that have aged out keeps a long line quick.
    counting = counting.filter(at => turn < at + thirty_days) + [turn]
    turn = try next_opening(counting, limit, turn)
  }

  turn
}

// The first moment after `now` at which a request stops counting.
fn next_expiry(asked: [Moment], now: Moment) -> Moment {
  require used(asked, now) > 0
  claim result > now
  claim every moment: Moment {
    if now <= moment < result { used(asked, moment) == used(asked, now) }
  }

  oldest = asked.filter(at => now < at + thirty_days).min() else panic("one of them counts")
  oldest + thirty_days
}

// This is the limit as a member would put it. If there's room for a request now, then no thirty
// days that include now end up over the limit, wherever those days start.
pub proof fn no_thirty_days_go_over(asked: [Moment], limit: Int, now: Moment, start: Moment) {
  require has_room(asked, limit, now) and start <= now < start + 24h * 30
  claim (asked + [now]).count(at => start <= at < start + 24h * 30) <= limit
}
