// What the scenes send. These types are the tests' own, so that a change to the server's can't
// change both sides, and they have no bounds, so that a scene can send what has to be refused. A
// field that's none is left out.
import json { Json }

pub data Tier { above: Int, price: F64 }
pub data Tariff { base: Int, tiers: List<Tier> }
pub data Rates is Json { water: Tariff, heating: Tariff }

// Each tier is its `above` and its price.
pub fn tariff(base: Int, tiers: [(Int, F64)]) -> Tariff {
  Tariff { base, tiers: tiers.map(((above, price)) => Tier { above, price }) }
}

// Water costs 1,000 won a month, and 100 won a unit up to 20 units and `upper_price` after that.
pub fn usual_rates(upper_price: F64 = 300) -> Rates {
  Rates { water: tariff(1_000, [(0, 100), (20, upper_price)]), heating: tariff(0, [(0, 10.5)]) }
}

// The rates of README.md's first month.
pub fn readme_rates(heating_price: F64 = 96.58) -> Rates {
  Rates {
    water: tariff(1_080, [(0, 580), (30, 790)]),
    heating: tariff(4_400, [(0, heating_price)]),
  }
}

pub data Meter is Json { digits: Int, reading: Int, history: List<Int> }
pub data Apartment { number: Int, water: Meter, heating: Meter }

// A year of heating, from January.
pub const seasons: List<Int> = [1_500, 1_250, 800, 350, 80, 10, 0, 0, 20, 250, 750, 1_350]

// `reading`, `history` and `digits` are the water meter's. The heating meter has five digits,
// stands at 0 and has the history in `heating`.
pub fn apartment(
  number: Int,
  reading: Int,
  history: [Int] = [15],
  digits: Int = 4,
  heating: [Int] = [0],
) -> Apartment {
  Apartment {
    number,
    water: Meter { digits, reading, history },
    heating: Meter { digits: 5, reading: 0, history: heating },
  }
}

pub type Utility = water | heating

data MeterReading is Json { apartment: Int, utility: Utility, reading: Int }

fn reading_rows(utility: Utility, readings: [(Int, Int)]) -> List<MeterReading> {
  readings.map(((number, reading)) => MeterReading { apartment: number, utility, reading })
}

// Each reading comes after its apartment's number.
pub fn upload_body(water: [(Int, Int)], heating: [(Int, Int)]) -> Text {
  rows = reading_rows(:water, water) + reading_rows(:heating, heating)
  json.object().put("readings", rows).finish()
}

// A decision is its JSON, so that one that was suggested can be sent back as it is.
pub const confirm = `{"type":"confirm"}`

pub fn swap_with(number: Int) -> Text {
  json.object().put("type", "swap").put("apartment", number).finish()
}

// Each decision comes after its apartment's number.
pub fn decisions_body(revision: Int, decisions: [(Int, Str)], utility: Utility = :water) -> Text {
  rows = decisions.map(((number, decision)) => {
    json.object()
      .put("apartment", number)
      .put("utility", utility.name)
      .raw("decision", decision)
      .finish()
  })

  json.object().put("revision", revision).raw_list("decisions", rows).finish()
}

pub type Movement = forward | rollover | full_turns(Int)

pub data Replacement {
  old_reading: Int,
  old_movement: Movement? = none,
  new_digits: Int,
  new_reading: Int,
}

pub fn taken_out_at(old_reading: Int, new_reading: Int = 0, new_digits: Int = 5) -> Replacement {
  Replacement { old_reading, new_digits, new_reading }
}

pub data Adjustment is Json {
  apartment: Int,
  utility: Utility,
  retract_last_reading: Bool?,
  retract_replacements: Bool?,
  replacements: List<Replacement>?,
  confirm: Bool?,
}

pub data Closing { reading: Int, movement: Movement? = none, confirm: Bool? = none }
pub data Move is Json { date: Text, water: Closing, heating: Closing, preview: Bool? = none }

pub fn move_on(date: Str, water: Int, heating: Int) -> Move {
  Move { date, water: Closing { reading: water }, heating: Closing { reading: heating } }
}

pub fn Move.previewed(self) -> Move { Move { ..self, preview: true } }

pub fn Move.confirmed(self, utility: Utility) -> Move {
  match utility {
    :water => Move { ..self, water: Closing { ..@water, confirm: true } }
    :heating => Move { ..self, heating: Closing { ..@heating, confirm: true } }
  }
}

pub fn resident_body(name: Str, number: Int, since: Str = "2026-01") -> Text {
  json.object()
    .put("name", name)
    .put("password", "{name} password")
    .put("apartment", number)
    .put("since", since)
    .finish()
}

// The body that sets a residence's last month, or clears it.
pub fn until(month: Str?) -> Text { "\{\"until\":{month.map(it => json.quote(it)) else "null"}}" }
