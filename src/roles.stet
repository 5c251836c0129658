// Each account has one role, which is saved as its rank (`user.role`). An export that takes `Staff`
// in place of `User` refuses anyone whose rank is below a team lead's.
import calls

pub type Role = engineer | lead | admin

// Accounts are saved with these numbers, so none of them may change.
pub table Role.rank(self) -> Int {
  :engineer => 0
  :lead     => 1
  :admin    => 5
}

// `Staff`, the rules and the code all tell a lead by this rank.
claim Role.engineer.rank() < Role.lead.rank() < Role.admin.rank()

pub fn with_rank(rank: Int) -> Role {
  Role.all.filter(role => role.rank() <= rank).max_by(role => role.rank()) else :engineer
}

pub fn check_at_least(rank: Int, least: Role) {
  if rank < least.rank() { fail calls.forbidden("You aren't allowed to do that.") }
}
