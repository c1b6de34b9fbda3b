// The queries that show proposals. Each returns what its namesake in showing.stet does, which has
// the claims about what's shown.
import server/backend { Now, Request, User }
import ./access
import ./description { Introduction }
import ./showing
import ./state { State }
import ./viewer

export query one(user: User, request: Request, now: Now, id: Text) -> Introduction {
  claim before showing.one(it, asked) { it.user.id == user.id and asked == id }
  claim if succeeds { showing.one returned result }

  viewer.read(request, user, now, it => showing.one(it, id))
}

export query inbox(user: User, request: Request, now: Now) -> List<Introduction> {
  claim before showing.inbox(it) { it.user.id == user.id }
  claim if succeeds { showing.inbox returned result }

  viewer.read(request, user, now, showing.inbox)
}

export query sent(user: User, request: Request, now: Now) -> List<Introduction> {
  claim before showing.sent(it) { it.user.id == user.id }
  claim if succeeds { showing.sent returned result }

  viewer.read(request, user, now, showing.sent)
}

// How many proposals are waiting for the user's answer.
export query waiting_count(user: User, request: Request, now: Now) -> Int {
  inbox(user, request, now).count(intro => intro.may_answer)
}

export query has_sent(user: User, db: State) -> Bool { not access.sent_ids(db, user).is_empty() }
