// The office's tiered rates.
import json { Json }
import ./month_part { Part }

// Won for one unit on a meter's dial, such as 112.32.
pub type Hundredths = Decimal(2)
pub type Price = Hundredths where 0 <= it <= 100_000

pub type BaseCharge = Int where 0 <= it <= 10_000_000
pub type Threshold = Int where 0 <= it <= 100_000_000

// A month's units beyond the first `above` cost `price` each, until the next tier begins.
pub data Tier { above: Threshold, price: Price }

pub type Tiers = List<Tier>
  where are_in_order(it),
    "must be 1 to 10 tiers, with the first above 0 and each one above more than the last"

fn are_in_order(tiers: [Tier]) -> Bool {
  1 <= tiers.size <= 10
    and tiers[0].above == 0
    and every i in 1..tiers.size { tiers[i - 1].above < tiers[i].above }
}

pub data Tariff { base: BaseCharge, tiers: Tiers }
pub data Rates { water: Tariff, heating: Tariff }
pub Rates is Json

pub type Usage = Int where it >= 0
pub type Won = Int

// What the usage in a month, or in part of one, costs. A part has its share of the base and of each
// tier's `above`. Fractions of a won are dropped once, from the total.
pub spec fn Tariff.price(self, usage: Int, part: Part) -> Int {
  opaque
  part.share_of(@base) + unit_by_unit(@tiers, usage, part) / 100
}

pub fn Tariff.charge(self, usage: Usage, part: Part = :whole) -> Won {
  claim result == @price(usage, part)

  var hundredths = 0, left = usage
  for at, tier in reverse @tiers {
    invariant hundredths + unit_by_unit(@tiers[..at], left, part)
      == unit_by_unit(@tiers, usage, part)

    proof without_top_tier(@tiers[..at + 1], left, part)
    above = part.of(tier.above)
    if left > above {
      hundredths += (left - above) * tier.price.units
      left = above
    }
  }

  part.of(@base) + hundredths / 100
}

// The price of a month's `n`th unit, in hundredths of a won: that of the highest tier it reaches.
spec fn unit_price(tiers: [Tier], n: Int, part: Part) -> Int {
  claim result >= 0

  top = tiers.last() else return 0
  if n > part.share_of(top.above) { return top.price.units }
  unit_price(tiers[..tiers.size - 1], n, part)
}

spec fn unit_by_unit(tiers: [Tier], usage: Int, part: Part) -> Int {
  claim result >= 0

  if usage <= 0 {
    0
  } else {
    unit_by_unit(tiers, usage - 1, part) + unit_price(tiers, usage, part)
  }
}

proof fn without_top_tier(tiers: [Tier], usage: Int, part: Part) {
  require tiers.size > 0

  spec top = tiers[tiers.size - 1]
  spec above = part.share_of(top.above)
  claim unit_by_unit(tiers, usage, part)
    == unit_by_unit(tiers[..tiers.size - 1], min(usage, above), part)
      + max(usage - above, 0) * top.price.units

  if usage > 0 { without_top_tier(tiers, usage - 1, part) }
}

// Using more never costs less.
pub proof fn more_never_costs_less(tariff: Tariff, less: Usage, more: Usage, part: Part) {
  require less <= more
  claim tariff.charge(less, part) <= tariff.charge(more, part)
}
