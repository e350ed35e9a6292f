// How what a meter measured is split over the months since its last real reading.
import ./books
import ./rates { Usage }

// Returns each month's usage, given each month's estimate and the days that it counts as. A surplus
// is shared by days, and a shortfall in proportion to the estimates.
pub fn shares(measured: Usage, estimates: [Usage], days: [Weight]) -> List<Usage> {
  require days.size == estimates.size, days.sum() > 0

  claim result.size == estimates.size and result.sum() == measured
  claim every i, usage in result { usage == books.share(estimates, days, measured, i) }

  if measured < estimates.sum() { return apportion(measured, estimates) }

  extras = apportion(measured - estimates.sum(), days)
  var months = List<Usage>()
  for i, estimate in estimates { months.push(estimate + extras[i]) }

  months
}

pub type Weight = Usage

// Each month gets units in proportion to its weight, rounded down. Those that are left go one each
// to the earliest months whose weight isn't 0.
fn apportion(units: Usage, weights: [Weight]) -> List<Usage> {
  require weights.sum() > 0

  claim result.size == weights.size and result.sum() == units
  claim every i, usage in result { usage == books.portion(weights, units, i) }

  total = weights.sum()
  rounded = weights.map(weight => in_proportion(weight, units, total))
  var months = List<Usage>(), left = units - rounded.sum()
  spec leftover = left
  prove rounded.sum() == weights.sum(it => books.in_proportion(it, units, total))
  prove 0 <= leftover <= weights.count(it => it != 0) by {
    rounding_loses_little(weights, units, total)
  }

  for i, weight in weights {
    invariant months.size == i and months.sum() + left == rounded[..i].sum() + leftover
    invariant left == max(leftover - weights[..i].count(it => it != 0), 0)
    invariant every j, usage in months { usage == books.portion(weights, units, j) }

    extra = if weight != 0 and left > 0 { 1 } else { 0 }
    prove rounded[i] + extra == books.portion(weights, units, i)
    months.push(rounded[i] + extra)
    left -= extra
  }

  months
}

// The product may not fit in an Int.
fn in_proportion(weight: Weight, units: Usage, total: Weight) -> Usage {
  require weight <= total, total > 0

  claim result == books.in_proportion(weight, units, total)

  weight.mul_div(units, total, :floor) else never
}

// Rounding down loses less than a unit of each month, and none of one whose weight is 0.
proof fn rounding_loses_little(weights: [Weight], units: Int, total: Int) {
  require units >= 0, total > 0

  spec kept = weights.sum(it => books.in_proportion(it, units, total))
  claim 0 <= weights.sum() * units - kept * total <= weights.count(it => it != 0) * total

  if weights.size > 0 {
    rounding_loses_little(weights[..weights.size - 1], units, total)
  }
}
