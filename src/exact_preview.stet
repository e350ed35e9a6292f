// The same round, meters and rates allow only one total, so a preview can't differ from the bill.
import time { YearMonth }
import server/private_rows { Private }
import ./bill { Bill, Line }
import ./books
import ./meter { Meter }
import ./rates { Rates, Tariff }
import ./round { Round }
import ./state { State }
import ./tower { Apartment, MeterId, Number }

spec fn total_of(stored: Private<Bill>, number: Number) -> Int? {
  issued = try stored.read(private_rows.read_as("{number}"))
  issued.water.net_won() + issued.heating.net_won()
}

// Whether any change that issues the apartment's bill from this state gives it this total.
pub spec fn is_due(before: State, number: Number, month: YearMonth, total: Int) -> Bool {
  opaque
  every after: State {
    if after.has_issued(number, month, before) {
      after.bills.row((number, month)) is some(stored) and total_of(stored, number) == total
    }
  }
}

// A right bill's total is the one that's due.
pub proof fn right_bill_is_due(
  before: State,
  number: Number,
  month: YearMonth,
  round: Round,
  rates: Rates,
  was: Apartment,
  draft: Bill,
  left: Apartment,
) {
  require identical(before.open_rounds.row(month), round), before.charges_by(rates, month)
  require identical(before.apartments.row(number), was)
  require books.is_issued(Private("{number}", draft), number, month, round, rates, was, left)

  claim is_due(before, number, month, draft.water.net_won() + draft.heating.net_won())

  prove every stored: Private<Bill>, other_left: Apartment {
    if books.is_issued(stored, number, month, round, rates, was, other_left) {
      total_of(stored, number) == draft.water.net_won() + draft.heating.net_won()
    }
  } by {
    totals_agree(
      stored,
      Private("{number}", draft),
      number,
      month,
      round,
      rates,
      was,
      other_left,
      left,
    )
  }
}

proof fn totals_agree(
  one: Private<Bill>,
  other: Private<Bill>,
  number: Number,
  month: YearMonth,
  round: Round,
  rates: Rates,
  was: Apartment,
  one_left: Apartment,
  other_left: Apartment,
) {
  require books.is_issued(one, number, month, round, rates, was, one_left)
  require books.is_issued(other, number, month, round, rates, was, other_left)

  claim total_of(one, number) == total_of(other, number)

  a = one.read(private_rows.read_as("{number}")) else return
  b = other.read(private_rows.read_as("{number}")) else return
  water = MeterId { apartment: number, utility: :water }
  heating = MeterId { apartment: number, utility: :heating }
  lines_agree(
    was.water, water, round, month, rates.water, a.water, one_left.water, b.water, other_left.water,
  )
  lines_agree(
    was.heating, heating, round, month, rates.heating, a.heating, one_left.heating, b.heating,
    other_left.heating,
  )
}

proof fn lines_agree(
  before: Meter,
  id: MeterId,
  round: Round,
  month: YearMonth,
  tariff: Tariff,
  one: Line,
  one_left: Meter,
  other: Line,
  other_left: Meter,
) {
  spec part = books.part_in(round, id, before)

  require books.is_billed(
    before,
    id,
    round,
    books.entry_in(round, id, month, part, tariff, one),
    one_left,
  )
  require books.is_billed(
    before,
    id,
    round,
    books.entry_in(round, id, month, part, tariff, other),
    other_left,
  )

  claim one.net_won() == other.net_won()

  prove one.reading == other.reading
  prove one.usage == other.usage
  prove one.corrections == other.corrections
}
