// Each account has one role, which is saved as its rank (`user.role`). An export that takes `Staff`
// in place of `User` refuses anyone whose rank is below a registrar's.
import calls
import server/members { Members }

pub type Role = applicant | registrar | admin

// The gap is for roles that you add later, since a saved rank can't change its meaning.
pub table Role.rank(self) -> Int {
  :applicant => 0
  :registrar => 1
  :admin     => 5
}

pub fn with_rank(rank: Int) -> Role {
  Role.all.filter(role => role.rank() <= rank).max_by(role => role.rank()) else :applicant
}

pub fn check_at_least(rank: Int, least: Role) {
  if rank < least.rank() { fail calls.forbidden("You aren't allowed to do that.") }
}

// Whether the account has a registrar's powers, as an admin does. In a change, ask this of
// `tx.members`, since `user.role` misses a role that was given while the call was on its way.
pub fn is_registrar(accounts: Members, id: Str) -> Bool {
  accounts.get(id) is some(account) and account.role >= Role.registrar.rank()
}
