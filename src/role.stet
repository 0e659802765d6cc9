// People's roles. Each has the rights of those ranked below it. Ranks are saved with the accounts,
// so they can't be renumbered.

pub const technician_rank = 1
pub const manager_rank = 2
pub const admin_rank = 3

pub table Role    | rank: Int {
  customer        | 0
  technician      | technician_rank
  quality_manager | manager_rank
  admin           | admin_rank
}

pub fn of_rank(rank: Int) -> Role {
  Role.all.first_where(role => role.rank == rank) else panic("every saved rank is a role's")
}
