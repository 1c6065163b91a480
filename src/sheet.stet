// Writes a show's levels as CSV, with a row for each frame and a column for each channel.
import ./level { Level }
import ./playback { Playback }
import ./show { Event, Show }
import ./timing { FrameRate, Millis, first_frame_from, frame_ticks, ticks }

// Which frames to write. Each end is the first frame at or after its time, so there's always at
// least one frame. With no `to`, they go on until the show is at rest.
pub data Frames { rate: FrameRate, from: Millis = 0, to: Millis? = none }

// Passes `add` a row at a time, so a long show takes no more memory than a short one.
pub fn write<E>(show: Show, timeline: [Event], frames: Frames, add: fn([u8]) fails E) {
  rate = frames.rate
  start = ticks(frames.from, rate)
  end = frames.to.map(time => ticks(time, rate)) else Playback.new(show, timeline, rate).end()
  add("frame,seconds,{show.channels.map(channel => channel.name).join(",")}\n")

  var playback = Playback.new(show, timeline, rate)
  for frame in first_frame_from(start)..=first_frame_from(max(start, end)) {
    add(row(frame, rate, playback.levels_at(frame_ticks(frame))))
  }
}

// The time is cut off at the millisecond, though the levels are those of the frame's exact time.
fn row(frame: Size, rate: FrameRate, levels: [Level]) -> List<u8> {
  millis = frame % rate * 1000 / rate
  var bytes = "{frame},{frame / rate}.{millis.zero_pad(3)}".into_bytes()
  for level in levels {
    bytes.push(',')
    bytes.extend_number(level, 10)
  }

  bytes.push('\n')
  bytes
}

expect row(89, 44, [0, 65_535]) == "89,2.022,0,65535\n".bytes
