// The office's tiered rates.
import json { Json }

// Won for one unit on a meter's dial, such as 112.32.
pub type Hundredths = Decimal(2)
pub type Price = Hundredths where 0 <= it <= 100_000

pub type BaseCharge = Int where 0 <= it <= 10_000_000
pub type Threshold = Int where 0 <= it <= 100_000_000

// A month's units beyond the first `above` cost `price` each, until the next tier begins.
pub data Tier { above: Threshold, price: Price }

pub type Tiers = List<Tier>
  where are_in_order(it),
    "must be 1 to 10 tiers, with the first above 0 and each one above more than the last"

fn are_in_order(tiers: [Tier]) -> Bool {
  1 <= tiers.size <= 10
    and tiers[0].above == 0
    and every i in 1..tiers.size { tiers[i - 1].above < tiers[i].above }
}

pub data Tariff { base: BaseCharge, tiers: Tiers }
pub data Rates { water: Tariff, heating: Tariff }
pub Rates is Json

pub type Usage = Int where it >= 0
pub type Won = Int

// What a month's usage costs. Fractions of a won are dropped once, from the total.
pub spec fn Tariff.price(self, usage: Int) -> Int {
  opaque
  @base + unit_by_unit(@tiers, usage) / 100
}

pub fn Tariff.charge(self, usage: Usage) -> Won {
  claim result == @price(usage)

  var hundredths = 0, left = usage
  for at, tier in reverse @tiers {
    invariant hundredths + unit_by_unit(@tiers[..at], left) == unit_by_unit(@tiers, usage)

    proof without_top_tier(@tiers[..at + 1], left)
    if left > tier.above {
      hundredths += (left - tier.above) * tier.price.units
      left = tier.above
    }
  }

  @base + hundredths / 100
}

// The price of a month's `n`th unit, in hundredths of a won: that of the highest tier it reaches.
spec fn unit_price(tiers: [Tier], n: Int) -> Int {
  claim result >= 0

  top = tiers.last() else return 0
  if n > top.above { top.price.units } else { unit_price(tiers[..tiers.size - 1], n) }
}

spec fn unit_by_unit(tiers: [Tier], usage: Int) -> Int {
  claim result >= 0

  if usage <= 0 { 0 } else { unit_by_unit(tiers, usage - 1) + unit_price(tiers, usage) }
}

proof fn without_top_tier(tiers: [Tier], usage: Int) {
  require tiers.size > 0

  spec top = tiers[tiers.size - 1]
  claim unit_by_unit(tiers, usage)
    == unit_by_unit(tiers[..tiers.size - 1], min(usage, top.above))
      + max(usage - top.above, 0) * top.price.units

  if usage > 0 { without_top_tier(tiers, usage - 1) }
}

// Using more never costs less.
pub proof fn more_never_costs_less(tariff: Tariff, less: Usage, more: Usage) {
  require less <= more
  claim tariff.charge(less) <= tariff.charge(more)
}
