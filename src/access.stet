// Who may do what. A route that takes `Staff` is for the manager alone.

pub const manager_role = 2

pub fn is_manager(role: Int) -> Bool { role >= manager_role }
