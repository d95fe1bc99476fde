// Each account has one role, which is saved as its rank (`user.role`). Brokers and admins are the
// staff, so an export that takes `Staff` in place of `User` refuses insurers.
import calls

pub type Role = insurer | broker | admin

// The gap is for roles that are added later, since a saved rank can't change its meaning.
pub table Role.rank(self) -> Int {
  :insurer => 0
  :broker  => 1
  :admin   => 5
}

pub fn with_rank(rank: Int) -> Role {
  Role.all.filter(role => role.rank() <= rank).max_by(role => role.rank()) else :insurer
}

pub fn check_at_least(rank: Int, least: Role) {
  if rank < least.rank() { fail calls.forbidden("You aren't allowed to do that.") }
}
