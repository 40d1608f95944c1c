// A client is a family or a nanny, and agents and admins are the agency's staff. Each account has
// one role, which is saved as its rank (`user.role`). An export that takes `Staff`
// in place of `User` refuses anyone whose rank is below the staff's.
import calls

pub type Role = client | agent | admin

// The gap is for roles that you add later, since a saved rank can't change its meaning.
pub table Role.rank(self) -> Int {
  :client => 0
  :agent  => 1
  :admin  => 5
}

// Every claim about a seat relies on these ranks, and whoever joins by themselves gets rank 0.
claim 0 == Role.client.rank() < Role.agent.rank() < Role.admin.rank()

pub fn with_rank(rank: Int) -> Role {
  Role.all.filter(role => role.rank() <= rank).max_by(role => role.rank()) else :client
}

pub fn check_at_least(rank: Int, least: Role) {
  if rank < least.rank() { fail calls.forbidden("You aren't allowed to do that.") }
}
