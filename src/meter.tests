import ./rates { Tier }

// 100 won a unit up to 20 units, and 300 after that.
const tiered = Tariff {
  base: 0,
  tiers: [Tier { above: 0, price: 100 }, Tier { above: 20, price: 300 }],
}

const dearer = Tariff { base: 0, tiers: [Tier { above: 0, price: 500 }] }

fn month(number: Int) -> YearMonth { YearMonth { year: 2026, month: number } }

fn meter_at(reading: Reading) -> Meter { Meter(Dial { digits: 4, reading }, [10]) }

test "catch-up usage is spread before the tiers apply" {
  var meter = meter_at(100)
  for number in 1..=2 {
    expect meter.bill_estimate(month(number), tiered, 10).charge == 1_000
  }

  // Billed in one month, the 39 units that weren't estimated would reach the second tier.
  line = meter.bill_reading(:water, month(3), tiered, Observation { reading: 159 })
  expect (line.usage, line.charge) == (19, 1_900)
  expect line.corrections.map(it => (it.month, it.billed_usage, it.usage, it.charge))
    == [(month(1), 10, 20, 2_000), (month(2), 10, 20, 2_000)]
  expect meter.history == [10, 20, 20, 19]
}

test "an estimate that was too high is refunded at its own month's rates" {
  var meter = meter_at(9_998)
  _ = meter.bill_estimate(month(1), tiered, 30)
  line =
    meter.bill_reading(:water, month(2), dearer, Observation { reading: 2, movement: :rollover })
  expect (line.usage, line.charge) == (2, 1_000)
  expect line.corrections == [
    Correction { month: month(1), billed_usage: 30, billed_charge: 5_000, usage: 2, charge: 200 },
  ]
}

test "the history keeps the last twelve months" {
  var meter = meter_at(0)
  for number in 1..=12 {
    _ = meter.bill_reading(:water, month(number), tiered, Observation { reading: number })
  }

  expect meter.history == List.filled(12, Usage(1))
}

test "what a replaced meter measured is billed with the next real reading" {
  var meter = meter_at(9_995)
  removed = Observation { reading: 3, movement: :rollover }
  expect meter.replace(Replacement { removed, installed: Dial { digits: 5, reading: 2 } })
  _ = meter.bill_estimate(month(1), tiered, 10)

  line = meter.bill_reading(:water, month(2), tiered, Observation { reading: 24 })
  expect (line.corrections[0].usage, line.usage) == (15, 15)  // 8 on the old meter, 22 on the new
  expect meter.bill_reading(:water, month(3), tiered, Observation { reading: 25 }).usage == 1
}

test "a removed meter can't have run backwards" {
  var meter = meter_at(100)
  removed = Observation { reading: 99 }
  expect not meter.replace(Replacement { removed, installed: Dial { digits: 4, reading: 0 } })
}

test "a retracted reading's months are corrected again, from what they were last billed" {
  var meter = meter_at(100)
  _ = meter.bill_estimate(month(1), tiered, 10)
  _ = meter.bill_reading(:water, month(2), tiered, Observation { reading: 160 })
  _ = meter.bill_estimate(month(3), tiered, 25)
  expect meter.retract_reading() and not meter.retract_reading()

  line = meter.bill_reading(:water, month(4), tiered, Observation { reading: 140 })
  expect line.corrections.map(it => (it.billed_usage, it.billed_charge, it.usage))
    == [(30, 5_000, 10), (30, 5_000, 10), (25, 3_500, 10)]
  expect meter.history == [10, 10, 10, 10, 10]
}

const april_10 = Date { year: 2026, month: 4, day: 10 }

// March is estimated at 10, and the leaver turns out to have used 18 in it and 5 in April.
fn handed_over() -> Meter {
  var meter = meter_at(100)
  _ = meter.bill_estimate(month(3), tiered, 10)
  line = meter.bill_closing(:water, april_10, tiered, Observation { reading: 123 })
  expect (line.corrections[0].usage, line.usage) == (18, 5)
  meter
}

test "a move's month joins the history as both parts, at the next real reading" {
  var meter = handed_over()
  expect meter.history == [10, 18] and outlook.estimate(meter, :water) == 14 - 4

  // The newcomer's second tier begins above 14.
  line = meter.bill_reading(:water, month(4), tiered, Observation { reading: 138 })
  expect line == Line { reading: 138, usage: 15, charge: 1_700 }
  expect meter.history == [10, 18, 20] and outlook.estimate(meter, :water) == 16
}

test "a retraction stops at a closing reading, and reopens just the newcomer's part" {
  var meter = handed_over()
  expect not meter.retract_reading()
  _ = meter.bill_reading(:water, month(4), tiered, Observation { reading: 900 })
  expect meter.retract_reading() and not meter.retract_reading()

  line = meter.bill_reading(:water, month(5), tiered, Observation { reading: 162 })
  expect line.corrections.map(it => (it.month, it.usage, it.charge)) == [(month(4), 16, 2_000)]
  expect meter.history == [10, 18, 21, 23]
}
