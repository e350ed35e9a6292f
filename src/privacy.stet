// Proves that the bill routes give nothing away about a bill that isn't the caller's. The server
// never calls this.
import error
import time { YearMonth }
import server/http { SignedIn }
import server/private_rows { Private }
import ./access
import ./bill { Bill }
import ./bill_views { BillList, BillView, MoveList }
import ./move { ClosingBill }
import ./state { State }
import ./tower { Apartment, Number }

// Each route that shows a bill, with its parameters. Add a case for each new one.
pub type Get = one(Number, YearMonth) | all(Number) | moves(Number)

type Outcome = shown(BillView) | listed(BillList) | settled(MoveList) | refused(error.Error)

fn outcome_of(state: State, caller: SignedIn<Text>, get: Get) -> Outcome {
  match get {
    :one(number, month) => :shown(bill_views.one(state, caller, number, month) catch refusal {
      return :refused(refusal)
    })
    :all(number) => :listed(bill_views.all(state, caller, number))
    :moves(number) => :settled(bill_views.moves(state, caller, number))
  }
}

// Adding, changing or removing a bill, and changing its apartment's meters, makes no difference to
// any reply or refusal, unless the caller is the manager or lived there in that bill's month. A
// move's month is the newcomer's.
pub fn hidden_bill_changes_no_reply(
  edit state: State,
  caller: SignedIn<Text>,
  get: Get,
  number: Number,
  month: YearMonth,
  other_bill: Private<Bill>?,
  other_meters: Apartment,
) -> ProofOnly<Bool> fails nothing {
  claim result

  // This doesn't ask access.stet's functions, or a slip there would change the rule too.
  is_theirs = state.residents.get(caller.id) is some(home)
    and home.apartment == number
    and home.since <= month <= (home.until else month)
    and not state.moves.all()
      .keys()
      .any(((at, moved)) => at == number and home.since < moved <= month)
  if is_theirs or caller.role >= access.manager_role { return proof_only(true) }

  before = outcome_of(state, caller, get)
  state.apartments.put(number, other_meters)
  if other_bill is some(it) {
    state.bills.put((number, month), it)
  } else {
    state.bills.remove((number, month))
  }

  after = outcome_of(state, caller, get)
  proof_only(identical(before, after))
}

// The same goes for a closing bill, unless the caller is the manager or it ended their own stay. So
// nobody else can tell from these routes that there was a move.
pub fn hidden_move_changes_no_reply(
  edit state: State,
  caller: SignedIn<Text>,
  get: Get,
  number: Number,
  month: YearMonth,
  other_bill: Private<ClosingBill>?,
  other_meters: Apartment,
) -> ProofOnly<Bool> fails nothing {
  claim result

  is_theirs = state.residents.get(caller.id) is some(home)
    and home.apartment == number
    and home.since < month <= (home.until else month)
    and not state.moves.all()
      .keys()
      .any(((at, moved)) => at == number and home.since < moved < month)
  if is_theirs or caller.role >= access.manager_role { return proof_only(true) }

  before = outcome_of(state, caller, get)
  state.apartments.put(number, other_meters)
  if other_bill is some(it) {
    state.moves.put((number, month), it)
  } else {
    state.moves.remove((number, month))
  }

  after = outcome_of(state, caller, get)
  proof_only(identical(before, after))
}
