// Settling a move, which issues the leaver's closing bill and hands the meters to the newcomer.
import error
import time { Date }
import server/private_rows { Private }
import ./bill { Bill, Line }
import ./books
import ./calendar
import ./meter { Meter }
import ./month_part { Part }
import ./move { Applied, ClosingBill, ClosingReading, Move }
import ./outlook
import ./rates { Rates, Tariff }
import ./round { Round }
import ./state { State }
import ./tower { Apartment, MeterId, Number, Utility }
import ./verdict

fn check_dial_can_reach(meter: Meter, id: MeterId, round: Round, sent: ClosingReading) {
  is_possible = round.adjusted(id, meter).measured(sent.seen()) is not none
  error.check(is_possible, "the {id.utility} dial can't have moved like that", "impossible")
}

fn close_meter(
  edit meter: Meter,
  id: MeterId,
  round: Round,
  date: Date,
  tariff: Tariff,
  sent: ClosingReading,
) -> Line {
  claim if succeeds {
    books.is_closed(old meter, id, round, date, tariff, sent, result, meter)
  }

  meter = round.adjusted(id, meter)
  (seen, part) = (sent.seen(), Part.leaver(date))
  usage = meter.measured(seen) else panic("the caller has checked the reading")
  if not sent.confirm and verdict.problem_with(meter, id.utility, part, seen) is not none {
    expected = outlook.of_part(meter, id.utility, part).expected
    fail error.conflict(
      "the {id.utility} meter measured {usage} since the last real reading, where {expected} was expected",
      code: "odd_reading",
    )
  }

  meter.bill_closing(id.utility, date, tariff, seen)
}

fn close_apartment(
  edit apartment: Apartment,
  number: Number,
  round: Round,
  rates: Rates,
  move: Move,
) -> ClosingBill {
  claim if succeeds {
    result.move == move and books.settles(result, number, round, rates, old apartment, apartment)
  }

  water_id = MeterId { apartment: number, utility: :water }
  heating_id = MeterId { apartment: number, utility: :heating }

  // An impossible reading of either meter is reported before an odd one.
  check_dial_can_reach(apartment.water, water_id, round, move.water)
  check_dial_can_reach(apartment.heating, heating_id, round, move.heating)
  water = close_meter(edit apartment.water, water_id, round, move.date, rates.water, move.water)
  heating =
    close_meter(edit apartment.heating, heating_id, round, move.date, rates.heating, move.heating)
  adjustments = [water_id, heating_id].filter_map(id => {
    Applied { utility: id.utility, adjustment: try round.adjustments.get(id) }
  })

  ClosingBill { move, bill: Bill { water, heating }, adjustments }
}

// `apartment` has the meters as the newcomer gets them.
pub data Settlement { closing: ClosingBill, apartment: Apartment }

// Works out what the move comes to, or refuses it. A preview shows that, and `record` saves it.
pub fn work_out(state: State, number: Number, move: Move, now: Moment) -> Settlement {
  spec moved = move.date.year_month()
  claim if succeeds {
    result.closing.move == move
      and state.is_next_to_bill(number, moved)
      and state.moves.row((number, moved)) is none
      and state.apartments.row(number) is some(was)
      and any rates: Rates {
        state.charges_by(rates, moved)
          and books.settles(
            result.closing,
            number,
            state.open_rounds.row(moved) else Round(),
            rates,
            was,
            result.apartment,
          )
      }
  }

  month = move.date.year_month()
  var apartment = error.found(state.apartments.get(number))
  calendar.check_moving_day(state, number, move.date, now)
  if state.moves.has((number, month)) {
    fail error.conflict("{number} already has a move that month", code: "moved")
  }

  round = state.open_rounds.get(month) else Round()
  rates = state.rates_in(month) else panic("the month before was billed by some rates")
  closing = close_apartment(edit apartment, number, round, rates, move)
  Settlement { closing, apartment }
}

pub fn record(edit state: State, number: Number, move: Move, now: Moment) -> ClosingBill {
  claim if succeeds { state.has_settled(number, move.date.year_month(), old state) }

  month = move.date.year_month()
  Settlement { closing, apartment } = work_out(state, number, move, now)
  state.apartments.put(number, apartment)
  state.moves.insert((number, month), Private("{number}", closing))

  // Its adjustments have been made, and its decisions were about the leaver's meters.
  state.revise_for_meters(number, (round, id) => round.start_over(id))
  prove if state.open_rounds.row(month) is some(open) {
    not open.adjustments.has(MeterId { apartment: number, utility: :water })
      and not open.adjustments.has(MeterId { apartment: number, utility: :heating })
  }

  closing
}
