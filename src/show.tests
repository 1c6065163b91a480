// Helpers for the tests that build a show by hand.

// Times that are the same both ways.
pub fn times(delay: Millis, fade: Millis) -> Times {
  Times { delay: Split.both(delay), fade: Split.both(fade) }
}

// A cue whose channels all have its heading's times.
pub fn simple_cue(delay: Millis, fade: Millis, levels: List<(Size, Level)>, name: Str = "") -> Cue {
  part = Part { times: times(delay, fade), look: Map.of_pairs(levels) }
  Cue { name, times: part.times, parts: if levels.is_empty() { [] } else { [part] } }
}
