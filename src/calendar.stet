// Which month the office may work on.
import error
import time { Date, YearMonth }
import ./round { Round }
import ./state { State }
import ./tower { Number }

// Korea is nine hours ahead of UTC all year.
fn today_in_seoul(now: Moment) -> Date { time.date(now + 9h) }

fn month_in_seoul(now: Moment) -> YearMonth { today_in_seoul(now).year_month() }

// The first round may be for any month.
pub fn check_is_next(state: State, month: YearMonth) {
  if state.last_billed_month() is some(last) and last.months_until(month) != 1 {
    fail error.conflict("a round is for the month after the last accepted one", code: "wrong_month")
  }
}

// Returns the month's open round, or an empty one if it may be begun.
pub fn round_to_edit(state: State, month: YearMonth, now: Moment) -> Round {
  if state.open_rounds.get(month) is some(open) { return open }
  if state.open_month() is not none {
    fail error.conflict("another month's round is still open", code: "wrong_month")
  }

  check_is_next(state, month)
  if month > month_in_seoul(now) {
    fail error.conflict("that month hasn't begun", code: "wrong_month")
  }

  Round()
}

pub fn check_moving_day(state: State, apartment: Number, date: Date, now: Moment) {
  if not state.is_next_to_bill(apartment, date.year_month()) {
    fail error.conflict(
      "a move is in the month after the apartment's latest bill",
      code: "wrong_month",
    )
  }

  if date > today_in_seoul(now) {
    fail error.conflict("that day hasn't begun", code: "wrong_month")
  }
}

test "a month begins at midnight in Seoul" {
  midnight = time.parse("2027-01-01T00:00:00+09:00") else panic("that's a time")
  expect "{month_in_seoul(midnight)}" == "2027-01"
  expect "{month_in_seoul(midnight - 1s)}" == "2026-12"
}
