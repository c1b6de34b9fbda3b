// The tests behind `State.rules`. Each compares the State before a change with the State after it.
part of state

fn only_connectors_propose(before: State, after: State, tx: saved_state.Tx) -> Bool {
  after.proposals.all_changes(before.proposals, (_, old_row, new_row) => {
    (none, some(added)) = (old_row, new_row) else return true
    Proposal { pitch, .. } = unlock(added)
    tx.role >= Role.connector.rank() and pitch.connector_id == tx.user_id
  })
}

fn topics_are_welcome(before: State, after: State) -> Bool {
  after.proposals.all_changes(before.proposals, (_, old_row, new_row) => {
    (none, some(added)) = (old_row, new_row) else return true
    Proposal { pitch, .. } = unlock(added)
    before.profiles.get(pitch.giver_id) is some(giver) and giver.topics.has(pitch.topic)
  })
}

// The only way that someone's requests can change is to gain one, now, while they have room.
fn limits_are_kept(before: State, after: State, now: Moment) -> Bool {
  after.requests.all_changes(before.requests, (giver_id, old_times, new_times) => {
    asked = old_times else []
    allowance.has_room(asked, before.profile_of(giver_id).limit, now) and new_times == asked + [now]
  })
}

// `State.invariants` counts each proposal among its owner's requests, so that has to be the giver.
fn proposals_begin_with_the_giver(before: State, after: State, now: Moment) -> Bool {
  after.proposals.all_changes(before.proposals, (_, old_row, new_row) => {
    (none, some(added)) = (old_row, new_row) else return true
    saved = unlock(added)
    is_new = saved == Proposal { pitch: saved.pitch, turn: none }
      or saved == Proposal { pitch: saved.pitch, turn: :awaited }
    is_new and added.owner == saved.pitch.giver_id and saved.pitch.made_at == now
  })
}

fn nobody_jumps_the_line(before: State, after: State) -> Bool {
  after.proposals.all_changes(before.proposals, (id, old_row, new_row) => {
    saved = unlock(new_row else return true)
    was_asked_before = old_row is some(was) and unlock(was).was_asked()
    if was_asked_before or not saved.was_asked() { return true }
    after.line_for(saved.pitch.giver_id).all(other => other > id)
  })
}

fn proposals_move_in_turn(before: State, after: State, user_id: Str) -> Bool {
  after.proposals.all_changes(before.proposals, (_, old_row, new_row) => {
    was = old_row else return true
    now = new_row else return false
    was.owner == now.owner and is_one_step(unlock(was), unlock(now), user_id)
  })
}

// A step fills in just one field: the answer of the person whose turn it is, or the connector's
// withdrawal.
fn is_one_step(was: Proposal, now: Proposal, user_id: Str) -> Bool {
  match was.waiting_for() {
    some(:giver) if user_id == was.pitch.giver_id => now
      == Proposal { ..was, giver_answer: now.giver_answer }
    some(:receiver) if user_id == was.pitch.receiver_id => now
      == Proposal { ..was, receiver_answer: now.receiver_answer }
    else => was.is_open()
      and user_id == was.pitch.connector_id
      and now == Proposal { ..was, withdrawn_at: now.withdrawn_at }
  }
}

// A claim in main.stet keeps any query from using this.
fn unlock(stored: Private<Proposal>) -> Proposal {
  stored.read(private_rows.read_as(stored.owner)) else panic("a row's owner can read it")
}
