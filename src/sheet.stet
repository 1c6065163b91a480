// Writes a show's levels as CSV, with a row for each frame and a column for each chosen channel.
import ./columns { column_names }
import ./level { Level }
import ./playback { Playback }
import ./rules
import ./schedule { Change }
import ./show { Event, Show }
import ./timing { FrameRate, Millis, first_frame_from, frame_ticks, ticks }

// Which frames to write. Each end is the first frame at or after its time, so there's always at
// least one frame. With no `to`, they go on until the show is at rest.
pub data Frames { rate: FrameRate, from: Millis = 0, to: Millis? = none }

// Frame `frame` is at `frame / rate` seconds.
spec fn Frames.is_at_or_after(self, frame: Int, millis: Int) -> Bool {
  frame * 1000 >= millis * @rate
}

// Whether the sheet has no need to go past this frame.
spec fn Frames.may_end(self, frame: Size, show: Show, changes: [Change]) -> Bool {
  @is_at_or_after(frame, @from) and match @to {
    some(to) => @is_at_or_after(frame, to)
    none => rules.is_over(show, changes, frame * 1000, @rate)
  }
}

// Returns the first frame and the last.
fn Frames.ends(self, show: Show, timeline: [Event]) -> (Size, Size) {
  claim result.0 <= result.1
  claim every frame: Size { @is_at_or_after(frame, @from) == (result.0 <= frame) }
  claim if schedule.of(show, timeline) returns changes {
    every frame: Size { @may_end(frame, show, changes) == (result.1 <= frame) }
  }

  start = ticks(@from, @rate)
  end = @to.map(time => ticks(time, @rate)) else Playback.new(show, timeline, @rate, []).end()
  (first_frame_from(start), first_frame_from(max(start, end)))
}

// Passes `add` a row at a time, so memory doesn't grow with the number of frames. It does grow with
// the firings, since the whole timeline is scheduled first.
pub fn write<E>(
  show: Show,
  timeline: [Event],
  frames: Frames,
  chosen: [Size],
  add: fn([u8]) fails E,
) {
  proved require chosen.all_distinct(channel => channel)

  // There's a row for each frame from the first to the last, in order, whatever the channels.
  claim before row(frame, rate, _) {
    rate == frames.rate and frame == frames.ends(show, timeline).0 + row.calls.size
  }

  claim if succeeds {
    row.calls.size == frames.ends(show, timeline).1 - frames.ends(show, timeline).0 + 1
  }

  // Each has the levels that the rules give these channels at its exact time.
  claim before row(frame, rate, levels) {
    rules.are_outputs(levels, chosen, show, schedule.of(show, timeline), frame * 1000, rate)
  }

  // The header has the same channels.
  claim before column_names(named, given) { identical(named, show) and given == chosen }

  (first, last) = frames.ends(show, timeline)
  add("{column_names(show, chosen).join(",")}\n")

  var playback = Playback.new(show, timeline, frames.rate, chosen)
  for frame in first..last + 1 {
    add(row(frame, frames.rate, playback.levels_at(frame_ticks(frame))))
  }
}

// The time is cut off at the millisecond, though the levels are those of the frame's exact time.
spec fn label(frame: Size, rate: FrameRate) -> [u8] {
  millis = frame * 1000 / rate
  signed_decimal(frame)
    + [',']
    + signed_decimal(millis / 1000)
    + ['.']
    + zero_padded(millis % 1000, 3)
}

spec fn cells(levels: [Level]) -> [u8] { levels.flat_map(level => [','] + signed_decimal(level)) }

fn row(frame: Size, rate: FrameRate, levels: [Level]) -> List<u8> {
  claim result == label(frame, rate) + cells(levels) + ['\n']

  millis = frame % rate * 1000 / rate
  prove frame * 1000 / rate == frame / rate * 1000 + millis and 0 <= millis < 1000

  var bytes = "{frame},{frame / rate}.{millis.zero_pad(3)}".into_bytes()
  for i, level in levels {
    invariant bytes == label(frame, rate) + cells(levels[..i])

    bytes.push(',')
    bytes.extend_number(level, 10)
  }

  bytes.push('\n')
  bytes
}

expect row(89, 44, [0, 65_535]) == "89,2.022,0,65535\n".bytes
