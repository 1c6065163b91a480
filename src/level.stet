// Brightness, as the 16-bit number that a dimmer receives.

pub const full = 65_535

pub type Level = Int where 0 <= it <= full
