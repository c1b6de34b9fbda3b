// The queries for "Between these two". They claim the same as those in introductions.stet.
import calls { CallError }
import server/backend { Now, Request, User }
import ./description { History }
import ./showing
import ./viewer { is_present, was_too_busy }

// For the form.
export query between(
  user: User,
  request: Request,
  now: Now,
  one_id: Text,
  other_id: Text,
) -> History {
  claim before showing.between(it, one, other) {
    is_present(it, user, now) and one == one_id and other == other_id
  }

  claim if succeeds { showing.between returned result }
  claim succeeds or was_too_busy() or (fails CallError(why) and showing.between failed why)

  viewer.read(request, user, now, it => showing.between(it, one_id, other_id))
}

// For a proposal's own screen.
export query around(user: User, request: Request, now: Now, id: Text) -> History {
  claim before showing.around(it, asked) { is_present(it, user, now) and asked == id }
  claim if succeeds { showing.around returned result }
  claim succeeds or was_too_busy() or (fails CallError(why) and showing.around failed why)

  viewer.read(request, user, now, it => showing.around(it, id))
}
