// Each account has one role, which is saved as its rank (`user.role`). An export that takes `Staff`
// in place of `User` refuses anyone but an organizer.

pub type Role = relative | organizer

// The gap leaves room for another role, since a saved rank can't change its meaning.
pub table Role.rank(self) -> Int {
  :relative  => 0
  :organizer => 5
}

pub fn with_rank(rank: Int) -> Role {
  if rank >= Role.organizer.rank() { :organizer } else { :relative }
}
