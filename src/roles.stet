// Each account has one role, which is saved as its rank (`user.role`). An export that takes `Staff`
// in place of `User` refuses anyone whose rank is below a chair's.
import calls

pub type Role = speaker | chair | admin

// The gap is for roles that you add later, since a saved rank can't change its meaning.
pub table Role.rank(self) -> Int {
  :speaker => 0
  :chair   => 1
  :admin   => 5
}

// Whoever joins has rank 0. The rules test these ranks too, so they wouldn't notice a wrong one.
claim Role.speaker.rank() == 0 and 0 < Role.chair.rank() < Role.admin.rank()

pub fn with_rank(rank: Int) -> Role {
  Role.all.filter(role => role.rank() <= rank).max_by(role => role.rank()) else :speaker
}

pub fn check_at_least(rank: Int, least: Role) {
  if rank < least.rank() { fail calls.forbidden("You aren't allowed to do that.") }
}
