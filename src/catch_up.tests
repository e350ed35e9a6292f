// The unit that's left skips a first month whose estimate is 0.
expect shares(3, [0, 2, 2], [30, 30, 30]) == [0, 2, 1]
expect shares(0, [0, 0], [30, 30]) == [0, 0]

// These are about what an eight-digit dial measures in 99 full turns.
expect shares(9_999_999_999, [10_000_000_000, 10_000_000_000], [30, 30])
  == [5_000_000_000, 4_999_999_999]

// A surplus goes by days, and its leftover unit to the earliest month, however short that is.
expect shares(48, [15, 15, 4], [30, 30, 10]) == [21, 21, 6]
expect shares(32, [13, 9], [21, 15]) == [19, 13]
expect shares(20, [0, 15], [1, 30]) == [1, 19]

// A part that has no days gets not even that.
expect shares(41, [0, 15, 15], [0, 30, 30]) == [0, 21, 20]

// A shortfall goes by the estimates alone.
expect shares(17, [15, 15, 4], [30, 30, 10]) == [8, 7, 2]
