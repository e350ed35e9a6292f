// How what a meter measured is split over the months since its last real reading.
import ./books
import ./rates { Usage }

// Returns each month's usage, given each month's estimate.
pub fn shares(measured: Usage, estimates: [Usage]) -> List<Usage> {
  require not estimates.is_empty()

  claim result.size == estimates.size and result.sum() == measured
  claim every i, usage in result { usage == books.share(estimates, measured, i) }

  if measured >= estimates.sum() {
    topped_up(measured, estimates)
  } else {
    scaled_down(measured, estimates)
  }
}

// Each month gets its estimate and an even share of the rest. Units that don't divide go to the
// earliest months.
fn topped_up(measured: Usage, estimates: [Usage]) -> List<Usage> {
  require not estimates.is_empty(), measured >= estimates.sum()

  claim result.size == estimates.size and result.sum() == measured
  claim every i, usage in result { usage == books.share(estimates, measured, i) }

  rest = measured - estimates.sum()
  (extra, leftover) = (rest / estimates.size, rest % estimates.size)
  var months = List<Usage>()
  for i, estimate in estimates {
    invariant months.sum() == estimates[..i].sum() + i * extra + min(i, leftover)

    months.push(estimate + extra + if i < leftover { 1 } else { 0 })
  }

  months
}

// Each month gets its estimate in proportion, rounded down. The units that are left go one each to
// the earliest months whose estimate isn't 0.
fn scaled_down(measured: Usage, estimates: [Usage]) -> List<Usage> {
  require measured < estimates.sum()

  claim result.size == estimates.size and result.sum() == measured
  claim every i, usage in result { usage == books.share(estimates, measured, i) }

  expected = estimates.sum()
  rounded = estimates.map(estimate => in_proportion(estimate, measured, expected))
  var months = List<Usage>(), left = measured - rounded.sum()
  spec leftover = left
  prove rounded.sum() == estimates.sum(it => books.in_proportion(it, measured, expected))
  prove 0 <= leftover <= estimates.count(it => it != 0) by {
    rounding_loses_little(estimates, measured, expected)
  }

  for i, estimate in estimates {
    invariant months.size == i and months.sum() + left == rounded[..i].sum() + leftover
    invariant left == max(leftover - estimates[..i].count(it => it != 0), 0)
    invariant every j, usage in months { usage == books.share(estimates, measured, j) }

    extra = if estimate != 0 and left > 0 { 1 } else { 0 }
    prove rounded[i] + extra == books.share(estimates, measured, i)
    months.push(rounded[i] + extra)
    left -= extra
  }

  months
}

// The product may not fit in an Int.
fn in_proportion(estimate: Usage, measured: Usage, expected: Usage) -> Usage {
  require measured < expected

  claim result == books.in_proportion(estimate, measured, expected)

  estimate.mul_div(measured, expected, :floor) else never
}

// Rounding down loses less than a unit of each month, and none of one whose estimate is 0.
proof fn rounding_loses_little(estimates: [Usage], measured: Int, expected: Int) {
  require 0 <= measured < expected

  spec kept = estimates.sum(it => books.in_proportion(it, measured, expected))
  claim 0
    <= estimates.sum() * measured - kept * expected
    <= estimates.count(it => it != 0) * expected

  if estimates.size > 0 {
    rounding_loses_little(estimates[..estimates.size - 1], measured, expected)
  }
}
