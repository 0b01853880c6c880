// Each account has one role, which is saved as its rank (`user.role`). An export that takes `Staff`
// in place of `User` refuses anyone but a coordinator.

pub type Role = observer | technician | coordinator

// The gap is for roles that are added later, since a saved rank can't change its meaning.
pub table Role.rank(self) -> Int {
  :observer    => 0
  :technician  => 1
  :coordinator => 5
}

pub fn with_rank(rank: Int) -> Role {
  if rank >= Role.coordinator.rank() { return :coordinator }
  if rank >= Role.technician.rank() { :technician } else { :observer }
}
