// Each account has one role, which is saved as its rank (`user.role`). An export that takes `Staff`
// in place of `User` is for the board alone. access.stet says what each role may do.

// Whoever joins is a newcomer until the board lets them in.
pub type Role = newcomer | resident | contractor | board

// The gap is for roles that are added later, since a saved rank can't change its meaning.
pub table Role.rank(self) -> Int {
  :newcomer   => 0
  :resident   => 1
  :contractor => 2
  :board      => 5
}

pub table with_rank(rank: Int) -> Role {
  1    => :resident
  2    => :contractor
  5    => :board
  else => :newcomer
}

claim every role: Role { with_rank(role.rank()) == role }
