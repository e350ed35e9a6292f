// Who may do what. A route that takes `Staff` is for the manager alone.
import server/verbs

// Residents have role 0. A higher role includes the lower ones.
pub const reader_role = 1
pub const manager_role = 2

pub type ReaderOrManager = verbs.HasRole<Text, reader_role>

pub fn may_upload(role: Int) -> Bool { role >= reader_role }
pub fn is_manager(role: Int) -> Bool { role >= manager_role }
