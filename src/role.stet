// People's roles. Each has the rights of those ranked below it. Ranks are saved with the accounts,
// so they can't be renumbered.

pub const technician_rank = 1
pub const manager_rank = 2
pub const admin_rank = 3
