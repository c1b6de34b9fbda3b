// Each account has one role, which is saved as its rank (`user.role`). An export that takes `Staff`
// in place of `User` refuses anyone whose rank is below a connector's.
import calls

pub type Role = member | connector | admin

// The gap leaves room for another role, since a saved rank can't change its meaning.
pub table Role.rank(self) -> Int {
  :member    => 0
  :connector => 1
  :admin     => 5
}

pub fn with_rank(rank: Int) -> Role {
  Role.all.filter(role => role.rank() <= rank).max_by(role => role.rank()) else :member
}

// An admin is a connector too. The claims and the store's rules compare ranks for themselves.
pub fn is_connector(rank: Int) -> Bool { rank >= Role.connector.rank() }
pub fn is_admin(rank: Int) -> Bool { rank >= Role.admin.rank() }

pub fn check_is_connector(rank: Int) {
  if not is_connector(rank) { fail calls.forbidden("That's only for connectors.") }
}

pub fn check_is_admin(rank: Int) {
  if not is_admin(rank) { fail calls.forbidden("Only an admin can do that.") }
}
