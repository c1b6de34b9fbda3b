// The queries that show proposals. Each claims to end just as its namesake in showing.stet does for
// the caller, unless the server is too busy. That has the claims about what's shown or refused.
import calls { CallError }
import server/backend { Now, Request, User }
import ./access
import ./description { Introduction }
import ./showing
import ./state { State }
import ./viewer { is_present, was_too_busy }

export query one(user: User, request: Request, now: Now, id: Text) -> Introduction {
  claim before showing.one(it, asked) { is_present(it, user, now) and asked == id }
  claim if succeeds { showing.one returned result }
  claim succeeds or was_too_busy() or (fails CallError(why) and showing.one failed why)

  viewer.read(request, user, now, it => showing.one(it, id))
}

export query inbox(user: User, request: Request, now: Now) -> List<Introduction> {
  claim before showing.inbox(it) { is_present(it, user, now) }
  claim if succeeds { showing.inbox returned result }
  claim succeeds or was_too_busy() or (fails CallError(why) and showing.inbox failed why)

  viewer.read(request, user, now, showing.inbox)
}

export query sent(user: User, request: Request, now: Now) -> List<Introduction> {
  claim before showing.sent(it) { is_present(it, user, now) }
  claim if succeeds { showing.sent returned result }
  claim succeeds or was_too_busy() or (fails CallError(why) and showing.sent failed why)

  viewer.read(request, user, now, showing.sent)
}

// How many proposals are waiting for the user's answer.
export query waiting_count(user: User, request: Request, now: Now) -> Int {
  inbox(user, request, now).count(intro => intro.may_answer)
}

export query has_sent(user: User, db: State) -> Bool { not access.sent_ids(db, user).is_empty() }
