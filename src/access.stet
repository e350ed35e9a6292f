// Who may do what. A route that takes `Staff` is for the manager alone.
import time { YearMonth }
import server/http { SignedIn }
import server/private_rows
import server/verbs
import ./bill { Bill }
import ./move { ClosingBill }
import ./state { State }
import ./tower { Number }

// Residents have role 0. A higher role includes the lower ones, and later managers have higher
// ones.
pub const reader_role = 1
pub const manager_role = 2

pub type ReaderOrManager = verbs.HasRole<Text, reader_role>

pub fn may_upload(role: Int) -> Bool { role >= reader_role }
pub fn is_manager(role: Int) -> Bool { role >= manager_role }

// This is the only way to look inside a monthly bill. One that isn't the caller's is none, like one
// that doesn't exist.
pub fn read_bill(
  state: State,
  caller: SignedIn<Text>,
  apartment: Number,
  month: YearMonth,
) -> Bill? {
  claim if result is not none and caller.role < manager_role {
    state.residents.row(caller.id) is some(home)
      and home.apartment == apartment
      and home.since <= month <= (home.until else month)
      and not (state.own_move(home) is some(moved) and moved <= month)
  }

  // A household does get its own bill, as it was stored, and so does the manager.
  claim if caller.role >= manager_role
      or (state.residents.row(caller.id) is some(home)
        and home.apartment == apartment
        and home.since <= month <= (home.until else month)
        and not (state.own_move(home) is some(moved) and moved <= month)) {
    if state.bills.row((apartment, month)) is some(stored) {
      result == stored.read(private_rows.read_as("{apartment}"))
    } else {
      result is none
    }
  }

  if not is_manager(caller.role) {
    home = try state.residents.get(caller.id)
    if home.apartment != apartment or month < home.since { return none }
    if home.until is some(last) and month > last { return none }
    if state.own_move(home) is some(moved) and month >= moved { return none }
  }

  stored = try state.bills.get((apartment, month))
  stored.read(private_rows.read_as("{apartment}"))
}

// This is the only way to look inside a closing bill. One that isn't the caller's is none too.
pub fn read_closing_bill(
  state: State,
  caller: SignedIn<Text>,
  apartment: Number,
  month: YearMonth,
) -> ClosingBill? {
  if not is_manager(caller.role) and not closing_months(state, caller, apartment).has(month) {
    return none
  }

  stored = try state.moves.get((apartment, month))
  stored.read(private_rows.read_as("{apartment}"))
}

// Returns the apartment's closing bills that the caller may see, newest first.
pub fn read_closing_bills(
  state: State,
  caller: SignedIn<Text>,
  apartment: Number,
) -> List<ClosingBill> {
  // A household gets its own move's, as it was stored, and no other.
  claim if caller.role < manager_role {
    if state.residents.row(caller.id) is some(home)
        and home.apartment == apartment
        and state.own_move(home) is some(month)
        and month <= (home.until else month)
        and stored_closing_bill(state, apartment, month) is some(own) {
      result == [own]
    } else {
      result.is_empty()
    }
  }

  claim every month: YearMonth {
    if caller.role >= manager_role
        and stored_closing_bill(state, apartment, month) is some(stored) {
      result.has(stored)
    }
  }

  closing_months(state, caller, apartment)
    .filter_map(month => read_closing_bill(state, caller, apartment, month))
}

spec fn stored_closing_bill(state: State, apartment: Number, month: YearMonth) -> ClosingBill? {
  stored = try state.moves.row((apartment, month))
  stored.read(private_rows.read_as("{apartment}"))
}

fn closing_months(state: State, caller: SignedIn<Text>, apartment: Number) -> List<YearMonth> {
  if is_manager(caller.role) { return state.move_months(apartment).reversed() }

  home = state.residents.get(caller.id) else return []
  month = state.own_move(home) else return []
  if home.apartment != apartment or (home.until is some(last) and last < month) { return [] }
  [month]
}
