// Writes a show's levels as CSV, with a row for each frame and a column for each channel.
import ./level { Level }
import ./playback { Playback }
import ./show { Event, Show }
import ./timing { FrameRate, first_frame_from, frame_ticks }

// Passes `add` a row at a time, so a long show takes no more memory than a short one.
pub fn write<E>(show: Show, timeline: [Event], rate: FrameRate, add: fn([u8]) fails E) {
  last = first_frame_from(Playback.new(show, timeline, rate).end())
  add("frame,seconds,{show.channels.map(channel => channel.name).join(",")}\n")

  var playback = Playback.new(show, timeline, rate)
  for frame in 0..=last {
    add(row(frame, rate, playback.levels_at(frame_ticks(frame))))
  }
}

// The time is cut off at the millisecond, though the levels are those of the frame's exact time.
fn row(frame: Size, rate: FrameRate, levels: [Level]) -> List<u8> {
  millis = frame % rate * 1000 / rate
  var bytes = "{frame},{frame / rate}.{millis.zero_pad(3)}".into_bytes()
  for level in levels {
    bytes.push(',')
    bytes.extend_number(level, 10)
  }

  bytes.push('\n')
  bytes
}

expect row(89, 44, [0, 65_535]) == "89,2.022,0,65535\n".bytes
