// What has already passed between two people. A proposal that's hidden from the reader is neither
// listed nor counted.
import server/backend { Now, Request, User }
import server/members { Members }
import ./access
import ./introductions { Introduction }
import ./secrecy
import ./state { database, State }

const most_listed = 3

// `more` is how many older ones there are.
pub data History { newest: List<Introduction>, more: Int }

// For the form.
export query between(
  user: User,
  request: Request,
  now: Now,
  one_id: Text,
  other_id: Text,
) -> History {
  claim if succeeds {
    any of_pair(_, _, reader, one, other, _) returned found {
      reader.id == user.id and one == one_id and other == other_id and result == found
    }
  }

  accounts = database.members()
  database.read(request, db => of_pair(db, accounts, user, one_id, other_id, now))
}

// For a proposal's own screen.
export query around(user: User, request: Request, now: Now, id: Text) -> History {
  claim if succeeds {
    any of_proposal(_, _, reader, asked, _) returned found {
      reader.id == user.id and asked == id and result == found
    }
  }

  accounts = database.members()
  database.read(request, db => of_proposal(db, accounts, user, id, now))
}

// A connector can't be in their own proposal, so of those between two people whom they could
// choose, they may see only the ones that they made.
fn of_pair(
  db: State,
  accounts: Members,
  user: User,
  one_id: Str,
  other_id: Str,
  now: Moment,
) -> History {
  spec made = access.sent_ids(db, user).filter(it => secrecy.is_between(db, it, one_id, other_id))
  claim succeeds
  claim if succeeds { sums_up(db, accounts, result, made, user.id) }

  ids = only_between(db, user, access.sent_ids(db, user), one_id, other_id)
  newest_of(db, accounts, user, ids, now)
}

// These are the others between its giver and its receiver.
pub fn of_proposal(db: State, accounts: Members, user: User, id: Str, now: Moment) -> History {
  spec known = (access.sent_ids(db, user) + access.inbox_ids(db, user)).filter(it => it != id)
  claim succeeds == secrecy.is_known_to(db, id, user.id)
  claim if succeeds and secrecy.saved_under(db, id)?.pitch is some(own) {
    due = known.filter(it => secrecy.is_between(db, it, own.giver_id, own.receiver_id))
    sums_up(db, accounts, result, due, user.id)
  }

  // No entry is the proposal itself, or gives away one that's hidden from the reader.
  claim if succeeds {
    every shown in result.newest {
      shown.id != id and secrecy.is_known_to(db, shown.id, user.id)
    }
  }

  pitch = access.find(db, user, id).proposal.pitch
  others = (access.sent_ids(db, user) + access.inbox_ids(db, user)).filter(it => it != id)
  ids = only_between(db, user, others, pitch.giver_id, pitch.receiver_id)
  newest_of(db, accounts, user, ids, now)
}

// It lists three of `ids`, or all if there are fewer, as this reader may read them. It counts the
// rest.
spec fn sums_up(
  db: State,
  accounts: Members,
  history: History,
  ids: [Text],
  reader_id: Str,
) -> Bool {
  history.newest.size == min(3, ids.size)
    and history.more == ids.size - history.newest.size
    and every shown in history.newest {
      ids.has(shown.id) and introductions.is_fit_to_show(db, accounts, shown, reader_id)
    }
}

fn only_between(db: State, user: User, ids: [Text], one_id: Str, other_id: Str) -> List<Text> {
  claim succeeds == ids.all(id => secrecy.is_known_to(db, id, user.id))
  claim if succeeds {
    result == ids.filter(id => secrecy.is_between(db, id, one_id, other_id))
  }

  ids.filter(id => access.find(db, user, id).proposal.pitch.is_between(one_id, other_id))
}

// This goes by the date that the reader is shown, since the order of ids would give away a wait.
fn newest_of(db: State, accounts: Members, user: User, ids: [Text], now: Moment) -> History {
  claim succeeds == ids.all(id => secrecy.is_known_to(db, id, user.id))
  claim if succeeds { sums_up(db, accounts, result, ids, user.id) }

  var newest = introductions.look_up_each(db, accounts, user, ids, now)
  newest.sort_by(it => -it.proposed_at.ms())
  newest.truncate(most_listed)
  History { more: ids.size - newest.size, newest }
}
