// The usage in the same month a year before, which a monthly bill shows beside its own. It's worked
// out from the stored bills when one is fetched, so it has no part in billing.
import time { YearMonth }
import server/http { SignedIn }
import server/private_rows
import ./access
import ./bill { Bill }
import ./rates { Usage }
import ./state { State }
import ./tower { Number, Utility }

// Returns that usage as the bills up to `month`'s have it. It's none if last year's bill doesn't
// exist or isn't the caller's, so a newcomer isn't shown the previous household's.
pub fn usage(
  state: State,
  caller: SignedIn<Text>,
  number: Number,
  month: YearMonth,
  utility: Utility,
) -> Usage? {
  // There's a figure just if the caller may see a bill from twelve months before.
  claim if month.year == 0 {
    result is none
  } else {
    (result is none) == (access.read_bill(state, caller, number, a_year_before(month)) is none)
  }

  // It takes in every correction up to this bill, even though it reads only the caller's bills.
  claim if result is some(figure) and access.read_bill(state, caller, number, month) is not none {
    stood_at(state, number, utility, a_year_before(month), month, figure)
  }

  year_ago = try month.plus_months(-12)
  original = try access.read_bill(state, caller, number, year_ago)
  var latest = original.line(utility).usage
  for months_on in 1..13 {
    invariant if access.read_bill(state, caller, number, month) is not none {
      year_ago.plus_months(months_on - 1) is some(done)
        and stood_at(state, number, utility, year_ago, done, latest)
    }

    later = year_ago.plus_months(months_on) else panic("that's no later than `month`")

    // A month's closing bill is issued before its monthly one.
    if access.read_closing_bill(state, caller, number, later) is some(closing) {
      latest = closing.bill.line(utility).corrected_usage(year_ago) else latest
    }

    if access.read_bill(state, caller, number, later) is some(monthly) {
      latest = monthly.line(utility).corrected_usage(year_ago) else latest
    }
  }

  latest
}

spec fn a_year_before(month: YearMonth) -> YearMonth {
  YearMonth { year: max(month.year - 1, 0), month: month.month }
}

// Whether `figure` was the month's usage once the monthly bill for `through` had been issued.
// That's its last correction by then, or the usage as billed if it had none. This goes by all of
// the stored bills, whoever may see them.
spec fn stood_at(
  state: State,
  number: Number,
  utility: Utility,
  month: YearMonth,
  through: YearMonth,
  figure: Int,
) -> Bool {
  any source: YearMonth {
    month <= source <= through
      and figure
        == if source == month {
          monthly_bill(state, number, month)
            .map(it => if utility is :water { it.water.usage } else { it.heating.usage })
        } else {
          corrected_in(state, number, utility, month, source)
        }
      and every later: YearMonth {
        if source < later <= through { corrected_in(state, number, utility, month, later) is none }
      }
  }
}

// What the bills for `issued` correct the month's usage to. The monthly one is the later of the
// two.
spec fn corrected_in(
  state: State,
  number: Number,
  utility: Utility,
  month: YearMonth,
  issued: YearMonth,
) -> Int? {
  closing = state.moves.row((number, issued))?.read(private_rows.read_as("{number}"))?.bill
  correction_on(monthly_bill(state, number, issued), utility, month)
    else correction_on(closing, utility, month)
}

spec fn monthly_bill(state: State, number: Number, month: YearMonth) -> Bill? {
  stored = try state.bills.row((number, month))
  stored.read(private_rows.read_as("{number}"))
}

spec fn correction_on(stored: Bill?, utility: Utility, month: YearMonth) -> Int? {
  issued = try stored
  line = if utility is :water { issued.water } else { issued.heating }
  line.corrections.first_where(it => it.month == month)?.usage
}
