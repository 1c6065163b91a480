// What every level should be at any moment, given a show's schedule. None of this is built: it's
// what Playback is proved to calculate. It has no state and no frames, and `rate` only says how
// many ticks there are in a millisecond.
import ./desk { after_change }
import ./fade { Fade, Ticks }
import ./level { Level, scale }
import ./schedule { Change, Step, in_order, part_of }
import ./show { Show }
import ./split { Split, Way }
import ./timing { FrameRate }

// Something that fades: the level that the cues give a channel, or a submaster's slider.
pub type Control = channel(Size) | slider(Size)

// A part of a cue, as it's fired by the event at this position in the timeline.
pub data FiredPart { position: Size, cue: Size, part: Size }

// All that the changes so far have done to a control.
pub spec data Track {
  fade: Fade,
  ways: SpecMap<FiredPart, Way>,  // Which half of each split delay it was given.
}

// Where a change sends a control, or none if it doesn't take it over.
pub spec fn Track.target(self, show: Show, change: Change, control: Control) -> Level? {
  match (change.step, control) {
    (:take_all(cue, part), :channel(channel)) => part_of(show, cue, part)?.look.get(channel)
    (:take_some(cue, part, way), :channel(channel)) => {
      if @ways.get(FiredPart { position: change.position, cue, part }) != way { return none }
      part_of(show, cue, part)?.look.get(channel)
    }
    (:slide(moved, to, _), :slider(submaster)) if moved == submaster => to
    else => none
  }
}

pub spec fn fade_time(show: Show, step: Step) -> Split {
  match step {
    :take_all(cue, part) | :take_some(cue, part, _) => part_of(show, cue, part)?.times.fade
      else Split {}
    :slide(_, _, fade) => Split.both(fade)
    else => Split {}
  }
}

pub spec fn Track.after(
  self,
  show: Show,
  change: Change,
  control: Control,
  rate: FrameRate,
) -> Track {
  now = change.start * rate
  if change.step is :choose_delays(cue, part)
      and control is :channel(channel)
      and part_of(show, cue, part)?.look.get(channel) is some(to) {
    way: Way = if to < @fade.level_at(now) { :down } else { :up }
    return Track {
      ..self,
      ways: @ways.with_entry(FiredPart { position: change.position, cue, part }, way),
    }
  }

  time = fade_time(show, change.step)
  Track { ..self, fade: after_change(@fade, @target(show, change, control), now, time, rate) }
}

// A control once all of these changes have been made, each at its own start.
pub spec fn track_after(show: Show, changes: [Change], control: Control, rate: FrameRate) -> Track {
  last = changes.last() else return Track { fade: Fade {}, ways: SpecMap<FiredPart, Way>() }
  track_after(show, changes[..changes.size - 1], control, rate).after(show, last, control, rate)
}

pub spec fn fade_after(show: Show, changes: [Change], control: Control, rate: FrameRate) -> Fade {
  track_after(show, changes, control, rate).fade
}

// Where the change whose turn this is sends a control, or none if it doesn't take it over.
pub spec fn target(
  show: Show,
  changes: [Change],
  turn: Int,
  control: Control,
  rate: FrameRate,
) -> Level? {
  change = try changes.get(turn)
  track_after(show, changes[..turn], control, rate).target(show, change, control)
}

// How many of a schedule's changes have started.
pub spec fn started(changes: [Change], now: Ticks, rate: FrameRate) -> Int {
  claim 0 <= result <= changes.size
  claim every i in result..changes.size { now < changes[i].start * rate }
  claim result == 0 or changes[result - 1].start * rate <= now

  last = changes.last() else return 0
  if last.start * rate <= now {
    changes.size
  } else {
    started(changes[..changes.size - 1], now, rate)
  }
}

pub spec fn level(
  show: Show,
  changes: [Change],
  control: Control,
  now: Ticks,
  rate: FrameRate,
) -> Level {
  fade_after(show, changes[..started(changes, now, rate)], control, rate).level_at(now)
}

pub spec fn contribution(
  show: Show,
  changes: [Change],
  submaster: Size,
  channel: Size,
  now: Ticks,
  rate: FrameRate,
) -> Level {
  stored = show.submasters.get(submaster)?.look.get(channel) else return 0
  scale(stored, level(show, changes, :slider(submaster), now, rate))
}

// The highest of what the cues and the first `count` submasters give a channel.
pub spec fn highest(
  show: Show,
  changes: [Change],
  channel: Size,
  count: Size,
  now: Ticks,
  rate: FrameRate,
) -> Level {
  claim level(show, changes, :channel(channel), now, rate) <= result
  claim every i in 0..count { contribution(show, changes, i, channel, now, rate) <= result }
  claim result == level(show, changes, :channel(channel), now, rate)
    or any i in 0..count { result == contribution(show, changes, i, channel, now, rate) }

  if count == 0 { return level(show, changes, :channel(channel), now, rate) }
  max(
    highest(show, changes, channel, count - 1, now, rate),
    contribution(show, changes, count - 1, channel, now, rate),
  )
}

// Whether these are the levels that these channels' dimmers put out.
pub spec fn are_outputs(
  levels: [Level],
  chosen: [Size],
  show: Show,
  changes: [Change],
  now: Ticks,
  rate: FrameRate,
) -> Bool {
  levels.size == chosen.size and every column, channel in chosen {
    requested = highest(show, changes, channel, show.submasters.size, now, rate)
    channel < show.channels.size
      and levels[column] == show.channels[channel].curve.output(requested)
  }
}

spec fn has_landed(fade: Fade, now: Int) -> Bool { fade.start + fade.duration <= now }

// Whether this change ends a half of a split delay that no channel was given.
pub spec fn is_unused(show: Show, changes: [Change], turn: Int, rate: FrameRate) -> Bool {
  changes.get(turn)?.step is some(:take_some(_, _, _)) and every channel in 0..show.channels.size {
    target(show, changes, turn, :channel(channel), rate) is none
  }
}

// Whether every change that's used has started, and every channel's and slider's last fade has
// landed.
pub spec fn is_over(show: Show, changes: [Change], now: Int, rate: FrameRate) -> Bool {
  all_started = every turn, change in changes {
    change.start * rate <= now or is_unused(show, changes, turn, rate)
  }

  channels_landed = every channel in 0..show.channels.size {
    has_landed(fade_after(show, changes, :channel(channel), rate), now)
  }

  sliders_landed = every submaster in 0..show.submasters.size {
    has_landed(fade_after(show, changes, :slider(submaster), rate), now)
  }

  all_started and channels_landed and sliders_landed
}

// A control's last fade starts no sooner than any change that took it over.
pub proof fn last_fade_is_latest(
  show: Show,
  changes: [Change],
  turn: Size,
  control: Control,
  rate: FrameRate,
) {
  require in_order(changes)
  claim if target(show, changes, turn, control, rate) is not none {
    changes[turn].start * rate <= fade_after(show, changes, control, rate).start
  }

  if turn < changes.size - 1 {
    last_fade_is_latest(show, changes[..changes.size - 1], turn, control, rate)
  }
}

pub proof fn unmentioned(
  show: Show,
  changes: [Change],
  low: Size,
  high: Size,
  control: Control,
  rate: FrameRate,
) {
  require low <= high <= changes.size
  require every i in low..high { target(show, changes, i, control, rate) is none }
  claim fade_after(show, changes[..high], control, rate)
    == fade_after(show, changes[..low], control, rate)

  if low < high { unmentioned(show, changes, low, high - 1, control, rate) }
}

// Nothing is missed by stopping there, since no light ever changes again.
pub proof fn stays_over(
  show: Show,
  changes: [Change],
  end: Ticks,
  later: Ticks,
  rate: FrameRate,
  chosen: [Size],
  at_end: [Level],
  at_later: [Level],
) {
  require is_over(show, changes, end, rate), end <= later
  require are_outputs(at_end, chosen, show, changes, end, rate)
  require are_outputs(at_later, chosen, show, changes, later, rate)
  claim at_end == at_later

  prove every submaster in 0..show.submasters.size {
    stays(show, changes, :slider(submaster), end, later, rate)
  } by {
    level_stays(show, changes, :slider(submaster), end, later, rate)
  }

  prove every column, channel in chosen { at_end[column] == at_later[column] } by {
    prove channel < show.channels.size
    level_stays(show, changes, :channel(channel), end, later, rate)
    highest_stays(show, changes, channel, show.submasters.size, end, later, rate)
  }
}

spec fn stays(
  show: Show,
  changes: [Change],
  control: Control,
  end: Ticks,
  later: Ticks,
  rate: FrameRate,
) -> Bool {
  level(show, changes, control, end, rate) == level(show, changes, control, later, rate)
}

proof fn highest_stays(
  show: Show,
  changes: [Change],
  channel: Size,
  n: Size,
  end: Ticks,
  later: Ticks,
  rate: FrameRate,
) {
  require stays(show, changes, :channel(channel), end, later, rate)
  require every submaster in 0..n { stays(show, changes, :slider(submaster), end, later, rate) }
  claim highest(show, changes, channel, n, end, rate)
    == highest(show, changes, channel, n, later, rate)

  if n > 0 {
    highest_stays(show, changes, channel, n - 1, end, later, rate)
  }
}

proof fn level_stays(
  show: Show,
  changes: [Change],
  control: Control,
  end: Ticks,
  later: Ticks,
  rate: FrameRate,
) {
  require has_landed(fade_after(show, changes, control, rate), end), end <= later
  require every turn, change in changes {
    change.start * rate <= end or target(show, changes, turn, control, rate) is none
  }

  claim stays(show, changes, control, end, later, rate)

  unmentioned(show, changes, started(changes, end, rate), changes.size, control, rate)
  unmentioned(show, changes, started(changes, later, rate), changes.size, control, rate)
}
