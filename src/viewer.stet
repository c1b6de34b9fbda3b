// What a proposal is shown from. A query that's given the State can't see the accounts, so each one
// that shows proposals gets both from `read`.
import calls { CallError }
import error
import server/backend { Request, User }
import server/members { Members }
import server/saved_state { Database }
import ./state { database, State }

// Who is looking and when, with the data and the accounts as they then are. It only borrows them.
pub data Viewer { user: read User, now: Moment, db: read State, accounts: read Members }

// Other requests are served while `show` runs. On a busy server the read may fail, with a 503.
pub fn read<T: Copy + Owned>(
  request: Request,
  user: User,
  now: Moment,
  show: pure fn(Viewer) -> T fails CallError,
) -> T {
  claim if fails error.Error(_) { Database.read failed }

  accounts = database.members()
  database.read(request, db => show(Viewer { user, now, db, accounts }))
}

// For a query's claims. The viewer is its caller, with the data and the accounts that the store has
// just handed out.
pub spec fn is_present(viewer: Viewer, user: User, now: Moment) -> Bool {
  identical(viewer.user, user)
    and viewer.now == now
    and last Database<State>.state(_) returned db
    and identical(viewer.db, db.value)
    and last Database<State>.members(_) returned accounts
    and identical(viewer.accounts, accounts.value)
}

// For a query's claims. The store gave up on its read. `show` can't fail with this type.
pub spec fn was_too_busy() -> Bool {
  any read failed error.Error(problem) { problem.status == 503 and problem.source is :store }
}
