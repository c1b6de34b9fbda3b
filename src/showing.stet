// Which proposals a viewer is shown. One that's hidden from them is neither listed nor counted.
part showing_specs

import ./access { Opened }
import ./description { History, Introduction, describe }
import ./line
import ./proposal { Names, Pitch }
import ./secrecy
import ./state { State }
import ./viewer { Viewer }

const most_in_history = 3

pub fn one(viewer: Viewer, id: Str) -> Introduction {
  claim succeeds
    == (secrecy.was_put_to(viewer.db, id, viewer.user.id)
      or secrecy.was_sent_by(viewer.db, id, viewer.user.id))
  claim if succeeds { result.id == id and is_fit_to_show(viewer, result) }

  opened = access.find(viewer.db, viewer.user, id)
  place = if opened.proposal.is_in_line() {
    line.place_of(viewer.db, opened.proposal.pitch.giver_id, id, viewer.now)
  } else {
    none
  }

  describe(viewer, id, opened, place)
}

pub fn inbox(viewer: Viewer) -> List<Introduction> {
  claim succeeds  // A refusal would be a sign of a hidden proposal.
  claim if succeeds {
    every id: Text {
      result.any(it => it.id == id) == secrecy.was_put_to(viewer.db, id, viewer.user.id)
    }
  }

  claim if succeeds {
    every shown in result { is_fit_to_show(viewer, shown) }
  }

  // One that waited in line goes by when it was asked, and not by its id.
  each_of(viewer, access.inbox_ids(viewer.db, viewer.user)).sorted_by(it => -it.proposed_at.ms())
}

pub fn sent(viewer: Viewer) -> List<Introduction> {
  claim succeeds
  claim if succeeds {
    every id: Text {
      result.any(it => it.id == id) == secrecy.was_sent_by(viewer.db, id, viewer.user.id)
    }
  }

  claim if succeeds {
    every shown in result { is_fit_to_show(viewer, shown) }
  }

  each_of(viewer, access.sent_ids(viewer.db, viewer.user))
}

// A connector can't be in their own proposal, so of those between two people whom they could
// choose, they may see only the ones that they made.
pub fn between(viewer: Viewer, one_id: Str, other_id: Str) -> History {
  spec made = access.sent_ids(viewer.db, viewer.user)
    .filter(it => secrecy.is_between(viewer.db, it, one_id, other_id))
  claim succeeds
  claim if succeeds { sums_up(viewer, result, made) }

  sent_ids = access.sent_ids(viewer.db, viewer.user)
  newest_of(viewer, only_between(viewer, sent_ids, one_id, other_id))
}

// These are the others between a proposal's giver and its receiver.
pub fn around(viewer: Viewer, id: Str) -> History {
  spec known = (
    access.sent_ids(viewer.db, viewer.user) + access.inbox_ids(viewer.db, viewer.user)
  ).filter(it => it != id)
  claim succeeds == knows_of(viewer, id)
  claim if succeeds and secrecy.saved_under(viewer.db, id)?.pitch is some(own) {
    due = known.filter(it => secrecy.is_between(viewer.db, it, own.giver_id, own.receiver_id))
    sums_up(viewer, result, due)
  }

  // No entry is the proposal itself, or gives away one that's hidden from the viewer.
  claim if succeeds {
    every shown in result.newest { shown.id != id and knows_of(viewer, shown.id) }
  }

  Viewer { db, user, .. } = viewer
  pitch = access.find(db, user, id).proposal.pitch
  others = (access.sent_ids(db, user) + access.inbox_ids(db, user)).filter(it => it != id)
  newest_of(viewer, only_between(viewer, others, pitch.giver_id, pitch.receiver_id))
}

fn only_between(viewer: Viewer, ids: [Text], one_id: Str, other_id: Str) -> List<Text> {
  claim succeeds == ids.all(id => knows_of(viewer, id))
  claim if succeeds {
    result == ids.filter(id => secrecy.is_between(viewer.db, id, one_id, other_id))
  }

  Viewer { db, user, .. } = viewer
  ids.filter(id => access.find(db, user, id).proposal.pitch.is_between(one_id, other_id))
}

// This goes by the date that the viewer is shown, since the order of ids would give away a wait.
fn newest_of(viewer: Viewer, ids: [Text]) -> History {
  claim succeeds == ids.all(id => knows_of(viewer, id))
  claim if succeeds { sums_up(viewer, result, ids) }

  var newest = each_of(viewer, ids)
  newest.sort_by(it => -it.proposed_at.ms())
  newest.truncate(most_in_history)
  History { more: ids.size - newest.size, newest }
}

fn each_of(viewer: Viewer, ids: [Text]) -> List<Introduction> {
  claim succeeds == ids.all(id => knows_of(viewer, id))
  claim if succeeds {
    result.size == ids.size
      and every i in 0..ids.size { result[i].id == ids[i] and is_fit_to_show(viewer, result[i]) }
  }

  // A proof can't follow `map` here, since finding a place searches an index, which may panic.
  var found = List<Introduction>()
  for done, id in ids {
    invariant found.size == done
    invariant every i in 0..done { found[i].id == ids[i] and is_fit_to_show(viewer, found[i]) }
    invariant every id_done in ids[..done] { knows_of(viewer, id_done) }

    found.push(one(viewer, id))
  }

  found
}
