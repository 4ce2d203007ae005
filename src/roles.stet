// Each account has one role, which is saved as its rank (`user.role`). An export that takes `Staff`
// in place of `User` is for the coordinator alone.

pub type Role = volunteer | coordinator

// The gap is for roles that are added later, since a saved rank can't change its meaning.
pub table Role.rank(self) -> Int {
  :volunteer   => 0
  :coordinator => 5
}

pub fn is_coordinator(rank: Int) -> Bool {
  // The rules and the code both call this, so a mistake here would get past the rules.
  claim if rank == Role.volunteer.rank() { not result }
  claim if rank == Role.coordinator.rank() { result }

  rank >= Role.coordinator.rank()
}

pub fn with_rank(rank: Int) -> Role {
  if is_coordinator(rank) { :coordinator } else { :volunteer }
}
