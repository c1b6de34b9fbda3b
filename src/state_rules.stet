// The tests behind `State.rules`. Each compares the State before a change with the State after it.
part of state

fn only_connectors_propose(before: State, after: State, tx: saved_state.Tx) -> Bool {
  after.proposals.all_changes(before.proposals, (_, old_row, new_row) => {
    (none, some(added)) = (old_row, new_row) else return true
    Proposal { pitch, .. } = unlock(added)
    tx.role >= Role.connector.rank() and pitch.connector_id == tx.user_id
  })
}

fn topics_are_welcome(before: State, after: State) -> Bool {
  after.proposals.all_changes(before.proposals, (_, old_row, new_row) => {
    (none, some(added)) = (old_row, new_row) else return true
    Proposal { pitch, .. } = unlock(added)
    before.profiles.get(pitch.giver_id) is some(giver) and giver.topics.has(pitch.topic)
  })
}

// The only way that someone's requests can change is to gain one, now, while they have room.
fn limits_are_kept(before: State, after: State, now: Moment) -> Bool {
  after.requests.all_changes(before.requests, (giver_id, old_times, new_times) => {
    asked = old_times else []
    allowance.has_room(asked, before.profile_of(giver_id).limit, now) and new_times == asked + [now]
  })
}

// `State.invariants` counts each proposal among its owner's requests, so that has to be the giver.
fn proposals_begin_with_the_giver(before: State, after: State, now: Moment) -> Bool {
  after.proposals.all_changes(before.proposals, (_, old_row, new_row) => {
    (none, some(added)) = (old_row, new_row) else return true
    saved = unlock(added)
    is_new = saved == Proposal { pitch: saved.pitch, turn: none }
      or saved == Proposal { pitch: saved.pitch, turn: :awaited }
    is_new and added.owner == saved.pitch.giver_id and saved.pitch.made_at == now
  })
}

fn nobody_jumps_the_line(before: State, after: State) -> Bool {
  after.proposals.all_changes(before.proposals, (id, old_row, new_row) => {
    now = new_row else return true
    if not was_asked(now) or (old_row is some(was) and was_asked(was)) { return true }
    after.line_for(unlock(now).pitch.giver_id).all(other => other > id)
  })
}

fn proposals_move_in_turn(before: State, after: State, tx: saved_state.Tx) -> Bool {
  after.proposals.all_changes(before.proposals, (id, old_row, new_row) => {
    was = old_row else return true
    now = new_row else return false
    was.owner == now.owner
      and if unlock(was).turn == unlock(now).turn {
        is_one_step(unlock(was), unlock(now), tx.user_id)
      } else {
        is_its_turn(before, tx, id, unlock(was), unlock(now))
      }
  })
}

// A step fills in just one field: the answer of the person whose turn it is, or the connector's
// withdrawal.
fn is_one_step(was: Proposal, now: Proposal, user_id: Str) -> Bool {
  match was.waiting_for() {
    some(:giver) if user_id == was.pitch.giver_id => now
      == Proposal { ..was, giver_answer: now.giver_answer }
    some(:receiver) if user_id == was.pitch.receiver_id => now
      == Proposal { ..was, receiver_answer: now.receiver_answer }
    else => was.is_open()
      and user_id == was.pitch.connector_id
      and now == Proposal { ..was, withdrawn_at: now.withdrawn_at }
  }
}

// A proposal's turn comes once, when it's first in line and its giver has room. It's then asked,
// unless there's a reason for it to lapse.
fn is_its_turn(before: State, tx: saved_state.Tx, id: Str, was: Proposal, now: Proposal) -> Bool {
  giver_id = was.pitch.giver_id
  has_come = was.is_in_line()
    and before.line_for(giver_id).first() == id
    and allowance.has_room(before.times_asked(giver_id), before.profile_of(giver_id).limit, tx.now)

  has_come and now == Proposal { ..was, turn: now.turn } and match now.turn {
    some(:asked(at)) =>
      at == tx.now and not Lapse.all.any(why => applies(why, before, tx, was.pitch))
    some(:lapsed(why, at)) => at == tx.now and applies(why, before, tx, was.pitch)
    else => false
  }
}

fn applies(why: Lapse, current: State, tx: saved_state.Tx, pitch: Pitch) -> Bool {
  match why {
    :connector_demoted => (tx.members.get(pitch.connector_id)?.role else 0) < Role.connector.rank()
    :connector_left => has_left(tx, pitch.connector_id)
    :giver_left => has_left(tx, pitch.giver_id)
    :receiver_left => has_left(tx, pitch.receiver_id)
    :topic_dropped => current.profile_of(pitch.giver_id).spelling_of(pitch.topic) is none
  }
}

fn has_left(tx: saved_state.Tx, id: Str) -> Bool {
  member = tx.members.get(id) else return true
  member.disabled or member.invited
}

// These are the changes that could leave a line waiting past an opening.
fn turns_are_booked(before: State, after: State, now: Moment) -> Bool {
  after.profiles.all_changes(before.profiles, (id, _, _) => is_booked(after, id, now))
    and after.turns.all_changes(before.turns, (id, _, _) => is_booked(after, id, now))
    and after.proposals.all_changes(before.proposals, (_, old_row, new_row) => {
      (none, some(added)) = (old_row, new_row) else return true
      is_booked(after, unlock(added).pitch.giver_id, now)
    })
}

// If the member's line can move, it's looked at straight away, or as soon as they have room.
fn is_booked(current: State, member_id: Str, now: Moment) -> Bool {
  limit = current.profile_of(member_id).limit
  if limit == 0 or current.line_for(member_id).is_empty() { return true }
  due = current.turns.get(member_id) else return false
  due <= now + 2ms or not allowance.has_room(current.times_asked(member_id), limit, due - 1ms)
}

// A claim in main.stet keeps any query from using these two.
fn was_asked(stored: Private<Proposal>) -> Bool {
  stored.read(private_rows.read_as(stored.owner)) is some(saved)
    and saved.turn is none | some(:asked(_))
}

fn unlock(stored: Private<Proposal>) -> Proposal {
  stored.read(private_rows.read_as(stored.owner)) else panic("a row's owner can read it")
}
