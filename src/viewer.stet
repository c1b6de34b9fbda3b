// What a proposal is shown from. A query that's given the State can't see the accounts, so each one
// that shows proposals gets both from `read`.
import calls { CallError }
import server/backend { Request, User }
import server/members { Members }
import ./state { database, State }

// Who is looking and when, with the data and the accounts as they then are. It only borrows them.
pub data Viewer { user: read User, now: Moment, db: read State, accounts: read Members }

// Other requests are served while `show` runs. On a busy server the read may fail, with a 503.
pub fn read<T: Copy + Owned>(
  request: Request,
  user: User,
  now: Moment,
  show: pure fn(Viewer) -> T fails CallError,
) -> T {
  accounts = database.members()
  database.read(request, db => show(Viewer { user, now, db, accounts }))
}
