// What a meter's history says about the month that's being read.
import ./books
import ./meter { Meter }
import ./month_part { Part }
import ./rates { Usage }
import ./tower { Utility }

// The likely usage of a month, which has `between` others between it and the last real reading.
// Heating follows the seasons, so it goes by the same month of the year where that's known.
// Otherwise it's the mean of the last three real months.
fn forecast(meter: Meter, utility: Utility, between: Size) -> Usage {
  claim result == books.forecast(meter.history, utility, between)

  same_month = (meter.history.size + between) % 12
  if utility is :heating and same_month < meter.history.size { return meter.history[same_month] }

  recent = meter.history.last_items(3)
  (recent.sum() + recent.size / 2) / recent.size
}

// The household's part of that. `own` is its part of the present month.
fn estimate_at(meter: Meter, utility: Utility, between: Size, own: Part) -> Usage {
  require between <= meter.estimated.size

  claim result == books.of(meter).now.estimates(utility, own)[between]

  part = meter.estimated.get(between)?.part() else own
  part.of(forecast(meter, utility, between))
}

// The usage that's billed if the month has no reading.
pub fn estimate(meter: Meter, utility: Utility) -> Usage {
  claim result == books.of(meter).now.estimate(utility, meter.part_to_bill())

  estimate_at(meter, utility, meter.estimated.size, meter.part_to_bill())
}

// The estimate of each month since the last real reading, and then of that part of this one.
pub fn estimates(meter: Meter, utility: Utility, own: Part) -> List<Usage> {
  claim result == books.of(meter).now.estimates(utility, own)

  List.filled_by(meter.estimated.size + 1, between => estimate_at(meter, utility, between, own))
}

// The usage that's expected since the last real reading, and the range that needs no review.
pub data Outlook { expected: Usage, low: Usage, high: Usage }

// This keeps small changes in a small usage from being reported. Water is in m³, and heating in
// kWh.
table slack(utility: Utility) -> Int {
  :water   => 5
  :heating => 300
}

// The outlook for the next monthly bill.
pub fn of(meter: Meter, utility: Utility) -> Outlook {
  of_part(meter, utility, meter.part_to_bill())
}

pub fn of_part(meter: Meter, utility: Utility, own: Part) -> Outlook {
  spec standing = books.of(meter).now
  claim result == around(result.expected, utility)
  claim result.expected == standing.estimates(utility, own).sum()
  claim result.high == standing.usual_high(utility, own)
  claim every usage: Usage {
    result.allows(usage) == standing.is_usual(utility, own, usage)
  }

  var expected = 0
  for between in 0..meter.estimated.size + 1 {
    expected += estimate_at(meter, utility, between, own)
  }

  around(expected, utility)
}

fn around(expected: Usage, utility: Utility) -> Outlook {
  // The slack would otherwise hide a small household's stopped water meter.
  least = if utility is :water and expected >= 3 { 1 } else { 0 }
  Outlook {
    expected,
    low: max(expected / 2 - slack(utility), least),
    high: expected * 2 + slack(utility),
  }
}

pub fn Outlook.allows(self, usage: Usage) -> Bool { @low <= usage <= @high }

// Only the readings that stand, and the day of a move, say what to expect. What the months since
// then were billed makes no difference, so a retracted reading can't bring on a wrong estimate or
// let another slip through.
pub proof fn goes_by_real_usage(one: Meter, other: Meter, utility: Utility) {
  require one.history == other.history and one.estimated.size == other.estimated.size
  require one.part_to_bill() == other.part_to_bill()
  require every i, month in one.estimated { month.part() == other.estimated[i].part() }

  claim estimate(one, utility) == estimate(other, utility)
  claim of(one, utility) == of(other, utility)
}
