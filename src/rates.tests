const three_tiers = Tariff {
  base: 1_080,
  tiers: [
    Tier { above: 0, price: 360 },
    Tier { above: 30, price: 550 },
    Tier { above: 50, price: 790 },
  ],
}

expect three_tiers.charge(0) == 1_080
expect three_tiers.charge(30) == 1_080 + 30 * 360
expect three_tiers.charge(31) == 1_080 + 30 * 360 + 550
expect three_tiers.charge(52) == 1_080 + 30 * 360 + 20 * 550 + 2 * 790

test "fractions of a won are dropped from the total, and not from each tier" {
  tariff = Tariff {
    base: 0,
    tiers: [Tier { above: 0, price: 0.75 }, Tier { above: 1, price: 1.75 }],
  }

  expect tariff.charge(2) == 2
}
