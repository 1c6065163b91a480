// What the designer wrote, once it has been read and checked. Channels, cues and submasters are
// referred to by their positions in the show.
import ./curve { Curve }
import ./level { Level }
import ./split { Split }
import ./timing { Millis }

// A curve can be a long table, so the channels that use it share it.
pub data Channel { name: Text, curve: Frozen<Curve> = Frozen.of(Curve.straight()) }

// The level of each channel that's mentioned.
pub type Look = Map<Size, Level>

// Each firing of a cue fires the cue `next`, this long after it.
pub data Follow { after: Millis, next: Size }

pub data Times { delay: Split = Split {}, fade: Split = Split {} }

// Those of a cue's channels that have the same times.
pub data Part { times: Times = Times {}, look: Look = Map() }

pub data Cue {
  name: Text,
  times: Times = Times {},  // From its heading.
  parts: List<Part> = [],   // None is empty, and no two share a channel.
  follow: Follow? = none,
}

pub data Submaster { name: Text, look: Look = Map() }

pub data Show {
  channels: List<Channel> = [],
  cues: List<Cue> = [],
  submasters: List<Submaster> = [],
  // These find a position from a name, so they're in the same order as the lists above.
  cue_names: Set<Text> = Set(),
  submaster_names: Set<Text> = Set(),
}

pub type Action = go(cue: Size) | slide(submaster: Size, to: Level, fade: Millis)

// One line of the timeline, or a follow-on that stands for one.
pub data Event { at: Millis, action: Action }
