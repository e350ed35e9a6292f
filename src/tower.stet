// The tower's apartments, each with a water meter and a heating meter.
import ./meter { Meter }

// The floor, and then two digits for the line: 1203 is line 3 on floor 12.
pub type Number = Int
  where 101 <= it <= 19_999 and it % 100 != 0, "must be a floor and a two-digit line, such as 1203"

// The apartments that a reader might mix up with this one, whether or not they exist: the rest of
// its floor, and the ones just above and below it.
pub fn neighbors(number: Number) -> List<Number> {
  floor = List.filled_by(100, line => number / 100 * 100 + line)
  (floor + [number - 100, number + 100])
    .filter(other => other != number)
    .filter_map(other => Number.of(other))
}

pub const max_apartments = 2_000

pub data Apartment { water: Meter, heating: Meter }

pub type Utility = water | heating
pub data MeterId { apartment: Number, utility: Utility }

// The same kind of meter in another apartment.
pub fn MeterId.at(self, apartment: Number) -> MeterId { MeterId { apartment, utility: @utility } }

pub fn Apartment.meter(self, utility: Utility) -> read Meter {
  match utility {
    :water => @water
    :heating => @heating
  }
}
