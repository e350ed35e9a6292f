// Accepting a round, which issues every apartment's bill for its month, and previewing that.
import error
import json { Json }
import time { YearMonth }
import server/private_rows { Private }
import ./bill { Bill, Line }
import ./books
import ./calendar
import ./meter { Meter, Observation }
import ./exact_preview
import ./outlook
import ./rates { Rates, Tariff, Won }
import ./round { Round }
import ./state { AcceptedRound, State }
import ./tower { Apartment, MeterId, Number }
import ./verdict

// Returns none, and bills nothing, if the meter is held for the manager.
fn bill_meter(
  edit meter: Meter,
  id: MeterId,
  round: Round,
  month: YearMonth,
  tariff: Tariff,
) -> Line? {
  // The line has the reading that the manager's decision calls for. With no decision it has the
  // meter's own, and only if that looks right.
  spec part = books.of(old meter).now.part_to_bill()
  claim if result is some(line) {
    entry = books.entry_in(round, id, month, part, tariff, line)
    books.of(old meter).now.goes_by(round, id, entry)
      and books.of(old meter).lead_to(entry, books.of(meter))
  }

  // The manager can always settle a finding, since a reading that the dial can have reached is
  // billed once it's approved, and so is an estimate. A usual reading needs no approval.
  claim every seen: Observation {
    if round.calls_for(id, seen)
        and (old meter).measured(seen) is not none
        and (round.decisions.has(id)
          or verdict.problem_with(old meter, id.utility, part, seen) is none) {
      result is not none
    }
  }

  claim if round.calls_for(id, none)
      and (round.decisions.has(id) or not round.adjustments.has(id)) {
    result is not none
  }

  match verdict.of(meter, id, round) {
    :estimated => meter.bill_estimate(month, tariff, outlook.estimate(meter, id.utility))
    :observed(seen) => meter.bill_reading(id.utility, month, tariff, seen)
    :held(_) => none
  }
}

fn close_month(
  edit meter: Meter,
  id: MeterId,
  round: Round,
  month: YearMonth,
  tariff: Tariff,
) -> Line {
  spec part = books.part_in(round, id, old meter)
  claim if succeeds {
    books.is_billed(
      old meter,
      id,
      round,
      books.entry_in(round, id, month, part, tariff, result),
      meter,
    )
  }

  meter = round.adjusted(id, meter)
  bill_meter(edit meter, id, round, month, tariff) else fail error.conflict(
    "{id.apartment}'s {id.utility} needs a decision",
    code: "open_findings",
  )
}

// A bill that hasn't been issued, and the meters as it would leave them.
data Draft { bill: Bill, apartment: Apartment }

fn draft_bill(
  take apartment: Apartment,
  number: Number,
  round: Round,
  month: YearMonth,
  rates: Rates,
) -> Draft {
  claim if succeeds {
    stored = Private("{number}", result.bill)
    books.is_issued(stored, number, month, round, rates, old apartment, result.apartment)
  }

  water_id = MeterId { apartment: number, utility: :water }
  heating_id = MeterId { apartment: number, utility: :heating }
  water = close_month(edit apartment.water, water_id, round, month, rates.water)
  heating = close_month(edit apartment.heating, heating_id, round, month, rates.heating)
  Draft { bill: Bill { water, heating }, apartment }
}

// What a month's bills go by.
data Terms { round: Round, rates: Rates }

// Fails unless the month's round is open, is the next to bill and has rates.
fn terms_for(state: State, month: YearMonth) -> Terms {
  round = error.found(state.open_rounds.get(month))
  calendar.check_is_next(state, month)
  rates =
    state.rates_in(month) else fail error.conflict("that month has no rates", code: "no_rates")
  Terms { round, rates }
}

pub data Total { apartment: Number, total: Won }
pub data Preview is Json { bills: List<Total>, total: Won }

// Works out what `accept` would bill, or refuses as it would.
pub fn preview(state: State, month: YearMonth) -> Preview {
  claim if succeeds {
    result.bills.map(row => row.apartment) == state.apartments.all().keys()
      and result.total == result.bills.sum(row => row.total)
      and every row in result.bills { exact_preview.is_due(state, row.apartment, month, row.total) }
  }

  Terms { round, rates } = terms_for(state, month)
  var bills = List<Total>()
  for number in state.apartments.all().keys() {
    registered = state.apartments.get(number) else panic("the key was just listed")
    spec was = registered
    draft = draft_bill(registered, number, round, month, rates)
    proof exact_preview.right_bill_is_due(
      state, number, month, round, rates, was, draft.bill, draft.apartment,
    )
    bills.push(Total { apartment: number, total: draft.bill.total() })
  }

  total = bills.sum(row => row.total)
  Preview { bills, total }
}

// This may fail partway, so call it in a change, which then saves nothing.
pub fn accept(edit state: State, month: YearMonth, manager_id: Str, now: Moment) {
  claim if succeeds {
    every number: Number, billed: YearMonth {
      if billed == month and (old state).apartments.row(number) is not none {
        (old state).bills.row((number, billed)) is none
          and state.bills.row((number, billed)) is not none
      } else {
        identical(state.bills.row((number, billed)), (old state).bills.row((number, billed)))
      }
    }
  }

  claim if succeeds {
    every number: Number {
      if (old state).apartments.row(number) is none {
        state.apartments.row(number) is none
      } else {
        state.has_issued(number, month, old state)
          and state.bills.count_in(:under(number)) > (old state).bills.count_in(:under(number))
      }
    }
  }

  Terms { round, rates } = terms_for(state, month)
  numbers = state.apartments.all().keys()
  for done, number in numbers {
    invariant every other: Number, billed: YearMonth {
      if billed == month and numbers[..done].has(other) {
        (old state).bills.row((other, billed)) is none
          and state.bills.row((other, billed)) is not none
      } else {
        identical(state.bills.row((other, billed)), (old state).bills.row((other, billed)))
      }
    }

    invariant every other: Number {
      if numbers[..done].has(other) {
        (old state).apartments.row(other) is some(was)
          and state.apartments.row(other) is some(left)
          and state.bills.row((other, month)) is some(stored)
          and books.is_issued(stored, other, month, round, rates, was, left)
      } else {
        identical(state.apartments.row(other), (old state).apartments.row(other))
      }
    }

    invariant every other: Number {
      state.bills.count_in(:under(other))
        == (old state).bills.count_in(:under(other))
          + if numbers[..done].has(other) { 1 } else { 0 }
    }

    registered = state.apartments.get(number) else panic("the key was just listed")
    Draft { bill: issued, apartment } = draft_bill(registered, number, round, month, rates)
    state.apartments.put(number, apartment)
    state.bills.insert((number, month), Private("{number}", issued))
  }

  accepted = AcceptedRound { round, by: manager_id, at: now, kept_replaced_dials: true }
  state.close_round(month, accepted)
}
