// The world moves in ticks of a fixed length, so the same seed always gives the same story.
pub const ticks_per_second = 30
