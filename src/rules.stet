// What every level should be at any moment, given a show's schedule. None of this is built: it's
// what Playback is proved to calculate. It has no state and no frames, and `rate` only says how
// many ticks there are in a millisecond.
import ./desk { after_change }
import ./fade { Fade, Ticks }
import ./level { Level, scale }
import ./schedule { Change, Step, part_of }
import ./show { Show }
import ./split { Split }
import ./timing { FrameRate }

// Something that fades: the level that the cues give a channel, or a submaster's slider.
pub type Control = channel(Size) | slider(Size)

// Where a step sends a control, or none if it doesn't mention it.
pub spec fn target(show: Show, step: Step, control: Control) -> Level? {
  match (step, control) {
    (:take_over(cue, part), :channel(channel)) => part_of(show, cue, part)?.look.get(channel)
    (:slide(moved, to, _), :slider(submaster)) if moved == submaster => to
    else => none
  }
}

pub spec fn fade_time(show: Show, step: Step) -> Split {
  match step {
    :take_over(cue, part) => part_of(show, cue, part)?.times.fade else Split {}
    :slide(_, _, fade) => Split.both(fade)
    else => Split {}
  }
}

// A control's fade once all of these changes have been made, each at its own start.
pub spec fn fade_after(show: Show, changes: [Change], control: Control, rate: FrameRate) -> Fade {
  last = changes.last() else return Fade {}
  before = fade_after(show, changes[..changes.size - 1], control, rate)
  after_change(
    before,
    target(show, last.step, control),
    last.start * rate,
    fade_time(show, last.step),
    rate,
  )
}

// How many of a schedule's changes have started.
pub spec fn started(changes: [Change], now: Ticks, rate: FrameRate) -> Int {
  claim 0 <= result <= changes.size
  claim every i in result..changes.size { now < changes[i].start * rate }
  claim result == 0 or changes[result - 1].start * rate <= now

  last = changes.last() else return 0
  if last.start * rate <= now {
    changes.size
  } else {
    started(changes[..changes.size - 1], now, rate)
  }
}

pub spec fn level(
  show: Show,
  changes: [Change],
  control: Control,
  now: Ticks,
  rate: FrameRate,
) -> Level {
  fade_after(show, changes[..started(changes, now, rate)], control, rate).level_at(now)
}

pub spec fn contribution(
  show: Show,
  changes: [Change],
  submaster: Size,
  channel: Size,
  now: Ticks,
  rate: FrameRate,
) -> Level {
  stored = show.submasters.get(submaster)?.look.get(channel) else return 0
  scale(stored, level(show, changes, :slider(submaster), now, rate))
}

// The highest of what the cues and the first `count` submasters give a channel.
pub spec fn highest(
  show: Show,
  changes: [Change],
  channel: Size,
  count: Size,
  now: Ticks,
  rate: FrameRate,
) -> Level {
  claim level(show, changes, :channel(channel), now, rate) <= result
  claim every i in 0..count { contribution(show, changes, i, channel, now, rate) <= result }
  claim result == level(show, changes, :channel(channel), now, rate)
    or any i in 0..count { result == contribution(show, changes, i, channel, now, rate) }

  if count == 0 { return level(show, changes, :channel(channel), now, rate) }
  max(
    highest(show, changes, channel, count - 1, now, rate),
    contribution(show, changes, count - 1, channel, now, rate),
  )
}

// Whether these are the levels that the dimmers put out.
pub spec fn are_outputs(
  levels: [Level],
  show: Show,
  changes: [Change],
  now: Ticks,
  rate: FrameRate,
) -> Bool {
  levels.size == show.channels.size and every channel in 0..levels.size {
    requested = highest(show, changes, channel, show.submasters.size, now, rate)
    levels[channel] == show.channels[channel].curve.output(requested)
  }
}

spec fn has_landed(fade: Fade, now: Int) -> Bool { fade.start + fade.duration <= now }

// Whether every change has started, and every channel's and slider's last fade has landed.
pub spec fn is_over(show: Show, changes: [Change], now: Int, rate: FrameRate) -> Bool {
  all_started = every change in changes { change.start * rate <= now }
  channels_landed = every channel in 0..show.channels.size {
    has_landed(fade_after(show, changes, :channel(channel), rate), now)
  }

  sliders_landed = every submaster in 0..show.submasters.size {
    has_landed(fade_after(show, changes, :slider(submaster), rate), now)
  }

  all_started and channels_landed and sliders_landed
}

// Nothing is missed by stopping there, since no light ever changes again.
pub proof fn stays_over(
  show: Show,
  changes: [Change],
  end: Ticks,
  later: Ticks,
  rate: FrameRate,
  at_end: [Level],
  at_later: [Level],
) {
  require is_over(show, changes, end, rate), end <= later
  require are_outputs(at_end, show, changes, end, rate)
  require are_outputs(at_later, show, changes, later, rate)
  claim at_end == at_later

  prove every channel in 0..show.channels.size { at_end[channel] == at_later[channel] } by {
    highest_stays(show, changes, channel, show.submasters.size, end, later, rate)
  }
}

proof fn highest_stays(
  show: Show,
  changes: [Change],
  channel: Size,
  n: Size,
  end: Ticks,
  later: Ticks,
  rate: FrameRate,
) {
  require is_over(show, changes, end, rate), end <= later
  require channel < show.channels.size, n <= show.submasters.size
  claim highest(show, changes, channel, n, end, rate)
    == highest(show, changes, channel, n, later, rate)

  prove started(changes, end, rate) == changes.size
    and started(changes, later, rate) == changes.size

  if n > 0 {
    highest_stays(show, changes, channel, n - 1, end, later, rate)
  }
}
