// Each account has one role, which is saved as its rank (`user.role`). Residents have no accounts,
// and nobody can join uninvited, so every `User` is on the council. An export that takes `Staff` is
// for clerks.

pub type Role = councillor | clerk

// The gap is for roles that are added later, since a saved rank can't change its meaning.
pub table Role.rank(self) -> Int {
  :councillor => 0
  :clerk      => 5
}

pub fn with_rank(rank: Int) -> Role {
  if rank >= Role.clerk.rank() { :clerk } else { :councillor }
}
