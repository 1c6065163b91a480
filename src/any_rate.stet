// Proves that the levels at a moment are the same at every frame rate.
import ./fade { Fade, Ticks }
import ./level { Level }
import ./rules { Control, are_outputs, fade_after, highest, started, track_after }
import ./schedule { Change }
import ./show { Show }
import ./timing { FrameRate }

// A moment, which is `now / rate` milliseconds into the show.
pub data Instant { now: Ticks, rate: FrameRate }

pub spec fn coincide(a: Instant, b: Instant) -> Bool { a.now * b.rate == b.now * a.rate }

pub proof fn outputs_agree(
  show: Show,
  changes: [Change],
  a: Instant,
  b: Instant,
  chosen: [Size],
  at_a: [Level],
  at_b: [Level],
) {
  require coincide(a, b)
  require are_outputs(at_a, chosen, show, changes, a.now, a.rate)
  require are_outputs(at_b, chosen, show, changes, b.now, b.rate)
  claim at_a == at_b

  prove every column, channel in chosen { at_a[column] == at_b[column] } by {
    highest_agrees(show, changes, channel, show.submasters.size, a, b)
  }
}

proof fn highest_agrees(
  show: Show,
  changes: [Change],
  channel: Size,
  n: Size,
  a: Instant,
  b: Instant,
) {
  require coincide(a, b)
  claim highest(show, changes, channel, n, a.now, a.rate)
    == highest(show, changes, channel, n, b.now, b.rate)

  if n == 0 {
    level_agrees(show, changes, :channel(channel), a, b)
  } else {
    // The last submaster's slider is in the same place, and the others agree by induction.
    level_agrees(show, changes, :slider(n - 1), a, b)
    highest_agrees(show, changes, channel, n - 1, a, b)
  }
}

proof fn level_agrees(show: Show, changes: [Change], control: Control, a: Instant, b: Instant) {
  require coincide(a, b)
  claim rules.level(show, changes, control, a.now, a.rate)
    == rules.level(show, changes, control, b.now, b.rate)

  started_agrees(changes, a, b)
  made = changes[..started(changes, a.now, a.rate)]
  fades_agree(show, made, control, a.rate, b.rate)
  level_at_agrees(
    fade_after(show, made, control, a.rate),
    fade_after(show, made, control, b.rate),
    a,
    b,
  )
}

proof fn started_agrees(changes: [Change], a: Instant, b: Instant) {
  require coincide(a, b)
  claim started(changes, a.now, a.rate) == started(changes, b.now, b.rate)

  if changes.last() is some(last) { started_agrees(changes[..changes.size - 1], a, b) }
}

// Whether `x`, in ticks of rate `a`, is the same fade as `y`, in ticks of rate `b`.
spec fn is_same_fade(x: Fade, y: Fade, a: FrameRate, b: FrameRate) -> Bool {
  x.from == y.from
    and x.to == y.to
    and x.start * b == y.start * a
    and x.duration * b == y.duration * a
}

proof fn fades_agree(show: Show, changes: [Change], control: Control, a: FrameRate, b: FrameRate) {
  claim is_same_fade(
    fade_after(show, changes, control, a),
    fade_after(show, changes, control, b),
    a,
    b,
  )
  claim identical(
    track_after(show, changes, control, a).ways,
    track_after(show, changes, control, b).ways,
  )

  if changes.last() is some(last) {
    earlier = changes[..changes.size - 1]
    fades_agree(show, earlier, control, a, b)
    level_at_agrees(
      fade_after(show, earlier, control, a),
      fade_after(show, earlier, control, b),
      Instant { now: last.start * a, rate: a },
      Instant { now: last.start * b, rate: b },
    )
  }
}

// The same share of each fade's time has passed, so they round to the same level.
proof fn level_at_agrees(x: Fade, y: Fade, a: Instant, b: Instant) {
  require is_same_fade(x, y, a.rate, b.rate), coincide(a, b)
  claim x.level_at(a.now) == y.level_at(b.now)

  if x.start <= a.now < x.start + x.duration {
    distance = (x.to - x.from).abs()
    (moved_x, moved_y) = ((x.level_at(a.now) - x.from).abs(), (y.level_at(b.now) - y.from).abs())
    (line_x, line_y) = (distance * (a.now - x.start), distance * (b.now - y.start))
    floors_agree(line_x, x.duration, moved_x, line_y, y.duration, moved_y, a.rate, b.rate)
  }
}

// p / q and r / s are equal fractions, and m and n are their whole parts.
proof fn floors_agree(p: Int, q: Int, m: Int, r: Int, s: Int, n: Int, a: FrameRate, b: FrameRate) {
  require p * b == r * a, q * b == s * a
  require m * q <= p < (m + 1) * q, n * s <= r < (n + 1) * s
  claim m == n

  prove m * s <= r by { scaling_keeps_order(m * q, p, b) }
}
