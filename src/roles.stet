// Each account has one role, which is saved as its rank (`user.role`). A higher role doesn't
// include a lower one, so access.stet says what each may do. Only admins count as `Staff`.

// Someone who joins by themselves is `waiting` until an admin gives them a role.
pub table Role | label: Str {
  waiting      | "No role yet"
  dyer         | "Dyer"
  colorist     | "Colorist"
  buyer        | "Buyer"
  admin        | "Admin"
}

// The gaps are for roles that are added later, since a saved rank can't change its meaning.
pub table Role.rank(self) -> Int {
  :waiting  => 0
  :dyer     => 10
  :colorist => 20
  :buyer    => 30
  :admin    => 50
}

// `Staff` lets in every rank from the admin's up, so this does too. Any other rank that this build
// doesn't know is allowed nothing.
pub fn with_rank(rank: Int) -> Role {
  match rank {
    10 => :dyer
    20 => :colorist
    30 => :buyer
    else => if rank >= 50 { :admin } else { :waiting }
  }
}

claim every role: Role { with_rank(role.rank()) == role }
