// What has already passed between two people. A proposal that's hidden from the reader is neither
// listed nor counted.
import server/backend { Now, User }
import ./access
import ./introductions { Introduction }
import ./state { State }

const most_listed = 3

// `more` is how many older ones there are.
pub data History { newest: List<Introduction>, more: Int }

// For the form. A connector can't be in their own proposal, so of those between two people whom
// they could choose, they may see only the ones that they made.
export query between(user: User, db: State, now: Now, one_id: Text, other_id: Text) -> History {
  newest_of(db, user, only_between(db, user, access.sent_ids(db, user), one_id, other_id), now)
}

// For a proposal's own screen. These are the others between its giver and its receiver.
export query around(user: User, db: State, now: Now, id: Text) -> History {
  opened = access.find(db, user, id)
  pitch = opened.proposal.pitch

  // Its connector isn't one of the two, and neither of the two can have proposed any between them.
  known = if opened.party is :connector {
    access.sent_ids(db, user)
  } else {
    access.inbox_ids(db, user)
  }

  others = known.filter(it => it != id)
  newest_of(db, user, only_between(db, user, others, pitch.giver_id, pitch.receiver_id), now)
}

fn only_between(db: State, user: User, ids: [Text], one_id: Str, other_id: Str) -> List<Text> {
  ids.filter(id => access.find(db, user, id).proposal.pitch.is_between(one_id, other_id))
}

// This goes by the date that the reader is shown, since the order of ids would give away a wait.
fn newest_of(db: State, user: User, ids: [Text], now: Moment) -> History {
  var newest = introductions.look_up_each(db, user, ids, now)
  newest.sort_by(it => -it.proposed_at.ms())
  newest.truncate(most_listed)
  History { more: ids.size - newest.size, newest }
}
