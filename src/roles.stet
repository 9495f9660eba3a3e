// Each account has one role, which is saved as its rank (`user.role`).
import server/backend

pub type Role = teacher | registrar

// An export that takes this in place of `User` refuses anyone but a registrar.
pub type Registrar = backend.Staff

// The gap is for roles that are added later, since a saved rank can't change its meaning.
pub table Role.rank(self) -> Int {
  :teacher   => 0
  :registrar => 5
}

pub fn with_rank(rank: Int) -> Role {
  if rank >= Role.registrar.rank() { :registrar } else { :teacher }
}
