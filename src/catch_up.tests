// The unit that's left skips a first month whose estimate is 0.
expect shares(3, [0, 2, 2]) == [0, 2, 1]
expect shares(0, [0, 0]) == [0, 0]

// These are about what an eight-digit dial measures in 99 full turns.
expect shares(9_999_999_999, [10_000_000_000, 10_000_000_000]) == [5_000_000_000, 4_999_999_999]
