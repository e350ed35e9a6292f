// Who may do what. A route that takes `Staff` is for the manager alone.
import time { YearMonth }
import server/http { SignedIn }
import server/private_rows
import server/verbs
import ./bill { Bill }
import ./state { State }
import ./tower { Number }

// Residents have role 0. A higher role includes the lower ones, and later managers have higher
// ones.
pub const reader_role = 1
pub const manager_role = 2

pub type ReaderOrManager = verbs.HasRole<Text, reader_role>

pub fn may_upload(role: Int) -> Bool { role >= reader_role }
pub fn is_manager(role: Int) -> Bool { role >= manager_role }

// This is the only way to look inside a bill. One that isn't the caller's is none, like one that
// doesn't exist.
pub fn read_bill(
  state: State,
  caller: SignedIn<Text>,
  apartment: Number,
  month: YearMonth,
) -> Bill? {
  claim if result is not none and caller.role < manager_role {
    state.residents.row(caller.id) is some(home)
      and home.apartment == apartment
      and home.since <= month <= (home.until else month)
  }

  // A household does get its own bill, as it was stored, and so does the manager.
  claim if caller.role >= manager_role
      or (state.residents.row(caller.id) is some(home)
        and home.apartment == apartment
        and home.since <= month <= (home.until else month)) {
    if state.bills.row((apartment, month)) is some(stored) {
      result == stored.read(private_rows.read_as("{apartment}"))
    } else {
      result is none
    }
  }

  if not is_manager(caller.role) {
    home = try state.residents.get(caller.id)
    if home.apartment != apartment or month < home.since { return none }
    if home.until is some(last) and month > last { return none }
  }

  stored = try state.bills.get((apartment, month))
  stored.read(private_rows.read_as("{apartment}"))
}
