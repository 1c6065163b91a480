// Writes a show's levels as CSV, with a row for each frame and a column for each chosen channel.
import ./level { Level }
import ./playback { Playback }
import ./rules
import ./schedule { Change }
import ./show { Event, Show }
import ./timing { FrameRate, Millis, first_frame_from, frame_ticks, ticks }

// Which frames to write. Each end is the first frame at or after its time, so there's always at
// least one frame. With no `to`, they go on until the show is at rest.
pub data Frames { rate: FrameRate, from: Millis = 0, to: Millis? = none }

// Frame `frame` is at `frame / rate` seconds.
spec fn Frames.is_at_or_after(self, frame: Int, millis: Int) -> Bool {
  frame * 1000 >= millis * @rate
}

// Whether the sheet has no need to go past this frame.
spec fn Frames.may_end(self, frame: Size, show: Show, changes: [Change]) -> Bool {
  @is_at_or_after(frame, @from) and match @to {
    some(to) => @is_at_or_after(frame, to)
    none => rules.is_over(show, changes, frame * 1000, @rate)
  }
}

// Returns the first frame and the last.
fn Frames.ends(self, show: Show, timeline: [Event]) -> (Size, Size) {
  claim result.0 <= result.1
  claim every frame: Size { @is_at_or_after(frame, @from) == (result.0 <= frame) }
  claim if schedule.of(show, timeline) returns changes {
    every frame: Size { @may_end(frame, show, changes) == (result.1 <= frame) }
  }

  start = ticks(@from, @rate)
  end = @to.map(time => ticks(time, @rate)) else Playback.new(show, timeline, @rate, []).end()
  (first_frame_from(start), first_frame_from(max(start, end)))
}

// The columns that come before the channels'.
pub const fixed_columns: List<Text> = ["frame", "seconds"]

// The columns of the full sheet.
pub fn all_channels(show: Show) -> List<Size> {
  claim result.size == show.channels.size and every i, channel in result { channel == i }

  List.filled_by(show.channels.size, channel => channel)
}

pub fn column_names(show: Show, chosen: [Size]) -> List<Text> {
  claim result.size == 2 + chosen.size and result[..2] == fixed_columns
  claim every i, channel in chosen { show.channels.get(channel)?.name == result[2 + i] }
  claim if has_own_names(show) and chosen.all_distinct(channel => channel) {
    result.all_distinct(name => name)
  }

  fixed_columns + chosen.map(channel => show.channels[channel].name)
}

// Whether each channel has a name of its own, which isn't a fixed column's.
pub spec fn has_own_names(show: Show) -> Bool {
  show.channels.all_distinct(channel => channel.name)
    and every channel in show.channels { not fixed_columns.has(channel.name) }
}

// Passes `add` a row at a time, so a long show takes no more memory than a short one.
pub fn write<E>(
  show: Show,
  timeline: [Event],
  frames: Frames,
  chosen: [Size],
  add: fn([u8]) fails E,
) {
  proved require chosen.all_distinct(channel => channel)

  // There's a row for each frame from the first to the last, in order, whatever the channels.
  claim before row(frame, rate, _) {
    rate == frames.rate and frame == frames.ends(show, timeline).0 + row.calls.size
  }

  claim if succeeds {
    row.calls.size == frames.ends(show, timeline).1 - frames.ends(show, timeline).0 + 1
  }

  // Each has the levels that the rules give these channels at its exact time.
  claim before row(frame, rate, levels) {
    rules.are_outputs(levels, chosen, show, schedule.of(show, timeline), frame * 1000, rate)
  }

  // The header has the same channels.
  claim before column_names(named, columns) { identical(named, show) and columns == chosen }

  (first, last) = frames.ends(show, timeline)
  add("{column_names(show, chosen).join(",")}\n")

  var playback = Playback.new(show, timeline, frames.rate, chosen)
  for frame in first..last + 1 {
    add(row(frame, frames.rate, playback.levels_at(frame_ticks(frame))))
  }
}

// The time is cut off at the millisecond, though the levels are those of the frame's exact time.
spec fn label(frame: Size, rate: FrameRate) -> [u8] {
  millis = frame * 1000 / rate
  signed_decimal(frame)
    + [',']
    + signed_decimal(millis / 1000)
    + ['.']
    + zero_padded(millis % 1000, 3)
}

spec fn cells(levels: [Level]) -> [u8] { levels.flat_map(level => [','] + signed_decimal(level)) }

fn row(frame: Size, rate: FrameRate, levels: [Level]) -> List<u8> {
  claim result == label(frame, rate) + cells(levels) + ['\n']

  millis = frame % rate * 1000 / rate
  prove frame * 1000 / rate == frame / rate * 1000 + millis and 0 <= millis < 1000

  var bytes = "{frame},{frame / rate}.{millis.zero_pad(3)}".into_bytes()
  for i, level in levels {
    invariant bytes == label(frame, rate) + cells(levels[..i])

    bytes.push(',')
    bytes.extend_number(level, 10)
  }

  bytes.push('\n')
  bytes
}

expect row(89, 44, [0, 65_535]) == "89,2.022,0,65535\n".bytes
