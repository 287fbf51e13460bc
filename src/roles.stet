// Each account has one role, which is saved as its rank (`user.role`). An export that takes `Staff`
// in place of `User` refuses anyone whose rank is below an agent's.
import calls

pub type Role = landlord | agent | admin

// The gap is for roles that are added later, since a saved rank can't change its meaning.
pub table Role.rank(self) -> Int {
  :landlord => 0
  :agent    => 1
  :admin    => 5
}

pub fn with_rank(rank: Int) -> Role {
  Role.all.filter(role => role.rank() <= rank).max_by(role => role.rank()) else :landlord
}

// An admin is an agent too.
pub fn is_agent(rank: Int) -> Bool { rank >= Role.agent.rank() }
pub fn is_admin(rank: Int) -> Bool { rank >= Role.admin.rank() }

expect Role.all.filter(role => is_agent(role.rank())) == [:agent, :admin]
expect Role.all.filter(role => is_admin(role.rank())) == [:admin]

pub fn check_is_admin(rank: Int, refusal: Str = "You aren't allowed to do that.") {
  if not is_admin(rank) { fail calls.forbidden(refusal) }
}
