// The queries for "Between these two". They're made as those in introductions.stet are.
import server/backend { Now, Request, User }
import ./description { History }
import ./showing
import ./viewer

// For the form.
export query between(
  user: User,
  request: Request,
  now: Now,
  one_id: Text,
  other_id: Text,
) -> History {
  claim before showing.between(it, one, other) {
    it.user.id == user.id and one == one_id and other == other_id
  }

  claim if succeeds { showing.between returned result }

  viewer.read(request, user, now, it => showing.between(it, one_id, other_id))
}

// For a proposal's own screen.
export query around(user: User, request: Request, now: Now, id: Text) -> History {
  claim before showing.around(it, asked) { it.user.id == user.id and asked == id }
  claim if succeeds { showing.around returned result }

  viewer.read(request, user, now, it => showing.around(it, id))
}
