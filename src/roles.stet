// Each account has one role, which is saved as its rank (`user.role`). An export that takes `Staff`
// in place of `User` refuses anyone whose rank is below a planner's.
import calls

pub type Role = counter | planner | admin

// The gap is for roles that are added later, since a saved rank can't change its meaning.
pub table Role.rank(self) -> Int {
  :counter => 0
  :planner => 1
  :admin   => 5
}

// Whoever joins has rank 0. Every claim about planners goes by this table, so without this they
// would all still hold if that made everyone a planner.
claim 0 == Role.counter.rank() < Role.planner.rank() < Role.admin.rank()

pub fn with_rank(rank: Int) -> Role {
  Role.all.filter(role => role.rank() <= rank).max_by(role => role.rank()) else :counter
}

pub fn check_at_least(rank: Int, least: Role) {
  if rank < least.rank() { fail calls.forbidden("You aren't allowed to do that.") }
}
