import time { YearMonth }
import ./dial { Dial }
import ./meter { History }
import ./rates { Tariff, Tier }

const year: History = [900, 800, 500, 200, 0, 0, 0, 0, 0, 100, 400, 702]

fn meter_with(history: History) -> Meter { Meter(Dial { digits: 5, reading: 0 }, history) }

expect estimate(meter_with(year), :heating) == 900
expect estimate(meter_with(year), :water) == 401
expect estimate(meter_with([10, 20]), :heating) == 15
expect of(meter_with([20]), :water) == Outlook { expected: 20, low: 5, high: 45 }

test "months without a reading add to what's expected, and follow the seasons" {
  var meter = meter_with(year)
  free = Tariff { base: 0, tiers: [Tier { above: 0, price: 0 }] }
  _ = meter.bill_estimate(YearMonth { year: 2026, month: 1 }, free, 900)
  expect estimate(meter, :heating) == 800
  expect of(meter, :heating) == Outlook { expected: 1_700, low: 550, high: 3_700 }
}

type Modest = Int where 0 <= it <= 5_000
type Past = List<Modest> where 1 <= it.size <= 12

test "unread heating repeats the year before, and all of its estimates are expected" (past: Past) {
  var months = past.map(usage => Usage(usage)), meter = meter_with(months)
  mean = estimate(meter, :water)
  free = Tariff { base: 0, tiers: [Tier { above: 0, price: 0 }] }
  for i in 0..30 {
    usage = estimate(meter, :heating)
    expect usage == (months.get(months.size - 12) else mean)
    months.push(usage)
    expect of(meter, :heating).expected == months[past.size..].sum()
    _ = meter.bill_estimate(YearMonth { year: 2026 + i / 12, month: i % 12 + 1 }, free, usage)
  }
}
