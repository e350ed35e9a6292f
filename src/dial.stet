// A meter's dial, which counts whole units and goes back to zero after its last nine.

pub type Digits = Int where 3 <= it <= 8

// What someone wrote down. It may have more digits than any dial, since slips have to be reviewed.
pub type Reading = Int where 0 <= it <= 999_999_999

pub data Dial { digits: Digits, reading: Reading }
  where reading < full_turn(digits), "the reading has more digits than the dial"

pub const max_turns = 99
pub type Turns = Int where 1 <= it <= max_turns

// How a dial got from one reading to the next.
pub type Movement =
  | forward            // It didn't pass zero.
  | rollover           // It passed zero, but not its last reading.
  | full_turns(Turns)  // It went right round that many times, and then on to the reading.

pub spec fn Movement.turns(self) -> Int {
  if self is :full_turns(turns) { turns } else { 0 }
}

pub table full_turn(digits: Digits) -> Int {
  3 => 1_000
  4 => 10_000
  5 => 100_000
  6 => 1_000_000
  7 => 10_000_000
  8 => 100_000_000
}

// The units that take this dial right round.
pub fn Dial.turn(self) -> Int { full_turn(@digits) }

// Returns the units that passed, or none if the dial can't reach `reading` in that way.
pub fn Dial.units_to(self, reading: Reading, movement: Movement) -> Int? {
  // Running that many units through the meter would leave its dial at this reading.
  claim if result is some(units) {
    0 <= units - movement.turns() * @turn() < @turn() and (@reading + units) % @turn() == reading
  }

  claim (result is not none)
    == (reading < @turn()
      and (movement is :full_turns(_) or (movement is :rollover) == (reading < @reading)))

  turn = @turn()
  if reading >= turn { return none }
  passes_zero = reading < @reading
  part_turn = if passes_zero { turn - @reading + reading } else { reading - @reading }
  match movement {
    :forward if not passes_zero => part_turn
    :rollover if passes_zero => part_turn
    :full_turns(turns) => turns * turn + part_turn
    else => none
  }
}
