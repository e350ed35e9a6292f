// A meter's dial, which counts whole units and goes back to zero after its last nine.

pub type Digits = Int where 3 <= it <= 8

// What someone wrote down. It may have more digits than any dial, since slips have to be reviewed.
pub type Reading = Int where 0 <= it <= 999_999_999

pub data Dial { digits: Digits, reading: Reading }
  where reading < full_turn(digits), "the reading has more digits than the dial"

// How a dial got from one reading to the next.
pub type Movement = forward | rollover

pub table full_turn(digits: Digits) -> Int {
  3 => 1_000
  4 => 10_000
  5 => 100_000
  6 => 1_000_000
  7 => 10_000_000
  8 => 100_000_000
}

// Returns the units that passed, or none if the dial can't reach `reading` in that way.
pub fn Dial.units_to(self, reading: Reading, movement: Movement) -> Int? {
  spec turn = full_turn(@digits)

  // Running that many units through the meter would leave its dial at this reading.
  claim if result is some(units) { 0 <= units < turn and (@reading + units) % turn == reading }
  claim (result is not none) == (reading < turn and (movement is :rollover) == (reading < @reading))

  if reading >= full_turn(@digits) { return none }
  match movement {
    :forward if reading >= @reading => reading - @reading
    :rollover if reading < @reading => full_turn(@digits) - @reading + reading
    else => none
  }
}
