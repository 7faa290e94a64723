// Each account has one role, which is saved as its rank (`user.role`). An export that takes `Staff`
// in place of `User` is only for coordinators. Belonging to a pantry is separate from the role.

pub type Role = member | worker | coordinator

// The gap is for roles that are added later, since a saved rank can't change its meaning.
pub table Role.rank(self) -> Int {
  :member      => 0
  :worker      => 1
  :coordinator => 5
}

// The rules and their proofs go by these ranks, so they mean nothing unless this holds.
claim Role.member.rank() < Role.worker.rank() < Role.coordinator.rank()

pub fn with_rank(rank: Int) -> Role {
  Role.all.filter(role => role.rank() <= rank).max_by(role => role.rank()) else :member
}
