import time { Date }

const three_tiers = Tariff {
  base: 1_080,
  tiers: [
    Tier { above: 0, price: 360 },
    Tier { above: 30, price: 550 },
    Tier { above: 50, price: 790 },
  ],
}

expect three_tiers.charge(0) == 1_080
expect three_tiers.charge(30) == 1_080 + 30 * 360
expect three_tiers.charge(31) == 1_080 + 30 * 360 + 550
expect three_tiers.charge(52) == 1_080 + 30 * 360 + 20 * 550 + 2 * 790

test "fractions of a won are dropped from the total, and not from each tier" {
  tariff = Tariff {
    base: 0,
    tiers: [Tier { above: 0, price: 0.75 }, Tier { above: 1, price: 1.75 }],
  }

  expect tariff.charge(2) == 2
}

fn march(day: Int) -> Date { Date { year: 2026, month: 3, day } }

// The leaver's tiers begin above 0, 9 and 16, and the newcomer's above 0, 21 and 34.
expect three_tiers.charge(17, :leaver(march(10))) == 348 + 9 * 360 + 7 * 550 + 790
expect three_tiers.charge(35, :newcomer(march(10))) == 732 + 21 * 360 + 13 * 550 + 790

// A tier that's rounded down to nothing has no units.
expect three_tiers.charge(2, :leaver(march(1))) == 34 + 550 + 790
expect three_tiers.charge(2, :newcomer(march(31))) == 2 * 790
