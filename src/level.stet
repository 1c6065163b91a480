// Brightness, as the 16-bit number that a dimmer receives.

pub const full = 65_535

pub type Level = Int where 0 <= it <= full

// What a stored level contributes with its slider at `position`.
pub fn scale(stored: Level, position: Level) -> Level {
  // It's the nearest level to the exact product. There are no ties, since `full` is odd.
  claim 2 * (result * full - stored * position).abs() < full
  claim result <= stored
  claim if position == full { result == stored }
  claim if position == 0 { result == 0 }

  (stored * position + full / 2) / full
}

expect scale(40_000, 32_768) == 20_000
expect scale(1, 32_767) == 0 and scale(1, 32_768) == 1
