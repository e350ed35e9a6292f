// What the bill routes reply, as functions of the stored data and the caller. privacy.stet proves
// that none depends on another household's bills.
import error
import format { Flat }
import json { Json }
import time { Date, YearMonth }
import server/http { SignedIn }
import ./access
import ./bill { Line }
import ./last_year
import ./move { Applied, ClosingBill }
import ./rates { Usage, Won }
import ./state { State }
import ./tower { Number }

// A monthly bill's line, whose fields are written beside `last_year`.
pub data LineView { line: Flat<Line>, last_year: Usage? }
pub LineView is Json { writes_null = true }

pub data BillView is Json {
  apartment: Number,
  month: YearMonth,
  water: LineView,
  heating: LineView,
  total: Won,
}

pub fn one(state: State, caller: SignedIn<Text>, number: Number, month: YearMonth) -> BillView {
  claim match access.read_bill(state, caller, number, month) {
    some(found) => succeeds
      and result.apartment == number
      and result.month == month
      and result.water.line.value == found.water
      and result.heating.line.value == found.heating
      and result.total == found.water.net_won() + found.heating.net_won()
    none => fails
  }

  claim if succeeds {
    result.water.last_year == last_year.usage(state, caller, number, month, :water)
      and result.heating.last_year == last_year.usage(state, caller, number, month, :heating)
  }

  found = error.found(access.read_bill(state, caller, number, month))
  BillView {
    apartment: number,
    month,
    water: LineView {
      line: Flat(found.water),
      last_year: last_year.usage(state, caller, number, month, :water),
    },
    heating: LineView {
      line: Flat(found.heating),
      last_year: last_year.usage(state, caller, number, month, :heating),
    },
    total: found.total(),
  }
}

pub data Summary { month: YearMonth, total: Won }
pub data BillList is Json { bills: List<Summary> }

// Lists the bills that the caller may see, newest first. It walks the accepted months and not the
// bills, so as never to touch one that's hidden.
pub fn all(state: State, caller: SignedIn<Text>, number: Number) -> BillList {
  months = state.accepted_rounds.all().reversed().keys()
  summaries = months.map(month => summary(state, caller, number, month))
  BillList { bills: summaries.filter_map(it => it) }
}

fn summary(state: State, caller: SignedIn<Text>, number: Number, month: YearMonth) -> Summary? {
  claim result?.total == access.read_bill(state, caller, number, month)
    .map(found => found.water.net_won() + found.heating.net_won())

  found = try access.read_bill(state, caller, number, month)
  Summary { month, total: found.total() }
}

pub data ClosingView is Json {
  apartment: Number,
  month: YearMonth,
  date: Date,
  water: Line,
  heating: Line,
  total: Won,
  adjustments: List<Applied>,
}

pub fn closing_view(number: Number, closing: ClosingBill) -> ClosingView {
  claim result.apartment == number
    and result.date == closing.move.date
    and result.month == result.date.year_month()
  claim result.water == closing.bill.water
    and result.heating == closing.bill.heating
    and result.total == result.water.net_won() + result.heating.net_won()

  ClosingView {
    apartment: number,
    month: closing.move.date.year_month(),
    date: closing.move.date,
    water: closing.bill.water,
    heating: closing.bill.heating,
    total: closing.bill.total(),
    adjustments: closing.adjustments,
  }
}

pub data MoveList is Json { moves: List<ClosingView> }

pub fn moves(state: State, caller: SignedIn<Text>, number: Number) -> MoveList {
  spec found = access.read_closing_bills(state, caller, number)
  claim result.moves.size == found.size
  claim every i, view in result.moves { view == closing_view(number, found[i]) }

  closings = access.read_closing_bills(state, caller, number)
  MoveList { moves: closings.map(closing => closing_view(number, closing)) }
}
