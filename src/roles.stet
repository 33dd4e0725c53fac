// Each account has one role, which is saved as its rank (`user.role`). Being a mender isn't a role:
// it comes from being qualified in a skill.

pub type Role = member | organizer

// The gap is for roles that are added later, since a saved rank can't change its meaning.
pub table Role.rank(self) -> Int {
  :member    => 0
  :organizer => 5
}

pub fn with_rank(rank: Int) -> Role {
  if rank >= Role.organizer.rank() { :organizer } else { :member }
}
