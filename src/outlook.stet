// What a meter's history says about the month that's being read.
import ./books
import ./meter { Meter }
import ./rates { Usage }
import ./tower { Utility }

// The likely usage of a month, which has `between` others between it and the last real reading.
// Heating follows the seasons, so it goes by the same month of the year where that's known.
// Otherwise it's the mean of the last three real months.
fn forecast(meter: Meter, utility: Utility, between: Size) -> Usage {
  claim result == books.forecast(meter.history, utility, between)

  same_month = (meter.history.size + between) % 12
  if utility is :heating and same_month < meter.history.size { return meter.history[same_month] }

  recent = meter.history.last_items(3)
  (recent.sum() + recent.size / 2) / recent.size
}

// The usage that's billed if the month has no reading.
pub fn estimate(meter: Meter, utility: Utility) -> Usage {
  claim result == books.of(meter).now.estimate(utility)

  forecast(meter, utility, meter.estimated.size)
}

// The estimate of each month since the last real reading, and then of this one.
pub fn estimates(meter: Meter, utility: Utility) -> List<Usage> {
  claim result == books.of(meter).now.estimates(utility)

  List.filled_by(meter.estimated.size + 1, between => forecast(meter, utility, between))
}

// The usage that's expected since the last real reading, and the range that needs no review.
pub data Outlook { expected: Usage, low: Usage, high: Usage }

// This keeps small changes in a small usage from being reported. Water is in m³, and heating in
// kWh.
table slack(utility: Utility) -> Int {
  :water   => 5
  :heating => 300
}

pub fn of(meter: Meter, utility: Utility) -> Outlook {
  claim result == around(result.expected, utility)
  claim result.expected == books.expected_over(meter.history, utility, meter.estimated.size + 1)
  claim every usage: Usage {
    result.allows(usage) == books.of(meter).now.is_usual(utility, usage)
  }

  var expected = 0
  for between in 0..meter.estimated.size + 1 { expected += forecast(meter, utility, between) }

  around(expected, utility)
}

fn around(expected: Usage, utility: Utility) -> Outlook {
  Outlook {
    expected,
    low: max(expected / 2 - slack(utility), 0),
    high: expected * 2 + slack(utility),
  }
}

pub fn Outlook.allows(self, usage: Usage) -> Bool { @low <= usage <= @high }

// Only the readings that stand say what to expect. What the months since then were billed makes no
// difference, so a retracted reading can't bring on a wrong estimate or let another slip through.
pub proof fn goes_by_real_usage(one: Meter, other: Meter, utility: Utility) {
  require one.history == other.history and one.estimated.size == other.estimated.size

  claim estimate(one, utility) == estimate(other, utility)
  claim of(one, utility) == of(other, utility)
}
