// Each account has one role, which is saved as its rank (`user.role`). An export that takes `Staff`
// in place of `User` is for the laboratory, and refuses an operator.
import calls

pub type Role = operator | chemist | manager

// The gap is for roles that are added later, since a saved rank can't change its meaning.
pub table Role.rank(self) -> Int {
  :operator => 0
  :chemist  => 1
  :manager  => 5
}

pub fn with_rank(rank: Int) -> Role {
  Role.all.filter(role => role.rank() <= rank).max_by(role => role.rank()) else :operator
}

// Claims name a role by these two. They give the saved ranks again, and don't call `Role.rank`, so
// that one slip can't change both the code and its claims.
pub spec fn has_lab_rank(rank: Int) -> Bool { rank >= 1 }
pub spec fn has_manager_rank(rank: Int) -> Bool { rank >= 5 }

pub fn is_in_lab(rank: Int) -> Bool {
  claim result == has_lab_rank(rank)

  rank >= Role.chemist.rank()
}

pub fn is_manager(rank: Int) -> Bool { rank >= Role.manager.rank() }

pub fn check_is_manager(rank: Int) {
  if not is_manager(rank) { fail calls.forbidden("Only the lab manager can do that.") }
}
