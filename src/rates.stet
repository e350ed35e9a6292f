// The office's tiered rates.
import json { Json }

// Won for one unit on a meter's dial, such as 112.32.
pub type Hundredths = Decimal(2)
pub type Price = Hundredths where 0 <= it <= 100_000

pub type BaseCharge = Int where 0 <= it <= 10_000_000
pub type Threshold = Int where 0 <= it <= 100_000_000

// A month's units beyond the first `above` cost `price` each, until the next tier begins.
pub data Tier { above: Threshold, price: Price }

pub type Tiers = List<Tier>
  where are_in_order(it),
    "must be 1 to 10 tiers, with the first above 0 and each one above more than the last"

fn are_in_order(tiers: [Tier]) -> Bool {
  1 <= tiers.size <= 10
    and tiers[0].above == 0
    and every i in 1..tiers.size { tiers[i - 1].above < tiers[i].above }
}

pub data Tariff { base: BaseCharge, tiers: Tiers }
pub data Rates { water: Tariff, heating: Tariff }
pub Rates is Json
