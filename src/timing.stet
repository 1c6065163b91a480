// Designers write times in milliseconds, but frames fall between those. So playback counts ticks,
// which are small enough to measure both exactly: at 44 frames a second, a millisecond is 44 ticks
// and a frame is 1,000.
import ./fade { Ticks }

// About 31,000 years. A firing time, a delay and a fade of this length, added up in ticks, still
// fit in an Int.
pub const max_millis = 1_000_000_000_000_000

const ticks_per_frame = 1000

pub type Millis = Int where 0 <= it <= max_millis

// A firing time plus a delay.
pub type StartMillis = Int where 0 <= it <= 2 * max_millis

// Frames a second. Each frame has its own millisecond.
pub type FrameRate = Int where 1 <= it <= 1000

pub fn ticks(time: StartMillis, rate: FrameRate) -> Ticks { time * rate }

pub fn frame_ticks(frame: Size) -> Ticks { frame * ticks_per_frame }

pub fn first_frame_from(time: Ticks) -> Size {
  claim (result - 1) * ticks_per_frame < time <= result * ticks_per_frame

  time.ceil_div(ticks_per_frame)
}

test "frames and milliseconds meet at every second" (seconds: u32, rate: FrameRate) {
  expect frame_ticks(Int(seconds) * rate) == ticks(Int(seconds) * 1000, rate)
}
