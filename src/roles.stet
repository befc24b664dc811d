// Each account has one role, which is saved as its rank (`user.role`). An export that takes `Staff`
// in place of `User` refuses anyone below a keeper.

// Whoever joins by themselves waits to be let in. One objection blocks a pair for good, so a
// stranger mustn't be able to make one.
pub type Role = waiting | reviewer | designer | keeper | admin

// The gaps are for later roles, since a saved rank can't change its meaning.
pub table Role.rank(self) -> Int {
  :waiting  => 0
  :reviewer => 10
  :designer => 20
  :keeper   => 30
  :admin    => 40
}

// Every rule about a role compares ranks, so it means what it says only if they're in this order.
// An account that has been given no role has rank 0.
claim 0
  == Role.waiting.rank()
  < Role.reviewer.rank()
  < Role.designer.rank()
  < Role.keeper.rank()
  < Role.admin.rank()

pub fn with_rank(rank: Int) -> Role {
  Role.all.filter(role => role.rank() <= rank).max_by(role => role.rank()) else :waiting
}
