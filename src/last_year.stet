// The usage in the same month a year before, which a monthly bill shows beside its own. It's worked
// out from the stored bills when one is fetched, so it has no part in billing.
import time { YearMonth }
import server/http { SignedIn }
import ./access
import ./rates { Usage }
import ./state { State }
import ./tower { Number, Utility }

// Returns that usage as the bills up to `month`'s have it. It's none if last year's bill doesn't
// exist or isn't the caller's, so a newcomer isn't shown the previous household's.
pub fn usage(
  state: State,
  caller: SignedIn<Text>,
  number: Number,
  month: YearMonth,
  utility: Utility,
) -> Usage? {
  year_ago = try month.plus_months(-12)
  original = try access.read_bill(state, caller, number, year_ago)
  var latest = original.line(utility).usage
  for months_on in 1..13 {
    later = year_ago.plus_months(months_on) else panic("that's no later than `month`")

    // A month's closing bill is issued before its monthly one.
    if access.read_closing_bill(state, caller, number, later) is some(closing) {
      latest = closing.bill.line(utility).corrected_usage(year_ago) else latest
    }

    if access.read_bill(state, caller, number, later) is some(monthly) {
      latest = monthly.line(utility).corrected_usage(year_ago) else latest
    }
  }

  latest
}
