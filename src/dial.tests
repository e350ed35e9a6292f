const nearly_full = Dial { digits: 4, reading: 9_990 }

expect nearly_full.units_to(9_990, :forward) == 0
expect nearly_full.units_to(9_999, :forward) == 9
expect nearly_full.units_to(5, :rollover) == 15
expect nearly_full.units_to(5, :forward) is none
expect nearly_full.units_to(9_990, :rollover) is none
expect nearly_full.units_to(10_000, :forward) is none
expect nearly_full.units_to(9_990, :full_turns(1)) == 10_000
expect nearly_full.units_to(5, :full_turns(2)) == 20_015
expect nearly_full.units_to(10_000, :full_turns(1)) is none

test "a full turn is a power of ten" {
  digits = each(3..9)
  expect full_turn(digits) == 10.pow(digits)
}
