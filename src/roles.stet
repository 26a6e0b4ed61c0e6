// Each account has one role, which is saved as its rank (`user.role`). An export that takes `Staff`
// in place of `User` is only for partners.

pub type Role = consultant | partner

// The gap is for roles that are added later, since a saved rank can't change its meaning.
pub table Role.rank(self) -> Int {
  :consultant => 0
  :partner    => 5
}

pub fn with_rank(rank: Int) -> Role {
  if rank >= Role.partner.rank() { :partner } else { :consultant }
}
