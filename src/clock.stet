// Simulated time is a Duration since the start of the run.

// Where the clock stops, after about 36,000 years. It's the longest Duration, and a sum or a
// product that would be longer is clamped to it.
pub const eternity = Duration.from_seconds(Int.max_value())
