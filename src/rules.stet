// What every level should be at any moment, given a show's schedule. None of this is built: it's
// what Playback is proved to calculate. It has no state and no frames, and `rate` only says how
// many ticks there are in a millisecond.
//
// Its arithmetic is the program's own Fade.level_at, scale and Curve.output, whose claims say
// exactly what they return. firing.stet, ending.stet and any_rate.stet prove what follows from
// these rules.
import ./fade { Fade, Ticks }
import ./level { Level, scale }
import ./schedule { Change, FiredPart, Step, part_of }
import ./show { Show }
import ./split { Split, Way }
import ./timing { FrameRate }

// Something that fades: the level that the cues give a channel, or a submaster's slider.
pub type Control = channel(Size) | slider(Size)

// All that the changes so far have done to a control.
pub spec data Track {
  fade: Fade,
  ways: SpecMap<FiredPart, Way>,  // Which half of each split delay it was given.
}

// Where a change sends a control, or none if it doesn't take it over.
pub spec fn Track.target(self, show: Show, change: Change, control: Control) -> Level? {
  match (change.step, control) {
    (:take_all(cue, part), :channel(channel)) => part_of(show, cue, part)?.look.get(channel)
    (:take_some(cue, part, way), :channel(channel)) => {
      if @ways.get(FiredPart { position: change.position, cue, part }) != way { return none }
      part_of(show, cue, part)?.look.get(channel)
    }
    (:slide(moved, to, _), :slider(submaster)) if moved == submaster => to
    else => none
  }
}

pub spec fn fade_time(show: Show, step: Step) -> Split {
  match step {
    :take_all(cue, part) | :take_some(cue, part, _) => part_of(show, cue, part)?.times.fade
      else Split {}
    :slide(_, _, fade) => Split.both(fade)
    else => Split {}
  }
}

// A channel's or a slider's fade after a change, which may have no target for it.
pub spec fn after_change(
  fade: Fade,
  target: Level?,
  now: Ticks,
  time: Split,
  rate: FrameRate,
) -> Fade {
  to = target else return fade
  from = fade.level_at(now)
  Fade { from, to, start: now, duration: (if to < from { time.down } else { time.up }) * rate }
}

pub spec fn Track.after(
  self,
  show: Show,
  change: Change,
  control: Control,
  rate: FrameRate,
) -> Track {
  now = change.start * rate
  if change.step is :choose_delays(cue, part)
      and control is :channel(channel)
      and part_of(show, cue, part)?.look.get(channel) is some(to) {
    way: Way = if to < @fade.level_at(now) { :down } else { :up }
    return Track {
      ..self,
      ways: @ways.with_entry(FiredPart { position: change.position, cue, part }, way),
    }
  }

  time = fade_time(show, change.step)
  Track { ..self, fade: after_change(@fade, @target(show, change, control), now, time, rate) }
}

// A control once all of these changes have been made, each at its own start.
pub spec fn track_after(show: Show, changes: [Change], control: Control, rate: FrameRate) -> Track {
  last = changes.last() else return Track { fade: Fade {}, ways: SpecMap<FiredPart, Way>() }
  track_after(show, changes[..changes.size - 1], control, rate).after(show, last, control, rate)
}

pub spec fn fade_after(show: Show, changes: [Change], control: Control, rate: FrameRate) -> Fade {
  track_after(show, changes, control, rate).fade
}

// Where the change whose turn this is sends a control, or none if it doesn't take it over.
pub spec fn target(
  show: Show,
  changes: [Change],
  turn: Int,
  control: Control,
  rate: FrameRate,
) -> Level? {
  change = try changes.get(turn)
  track_after(show, changes[..turn], control, rate).target(show, change, control)
}

// How many of a schedule's changes have started.
pub spec fn started(changes: [Change], now: Ticks, rate: FrameRate) -> Int {
  claim 0 <= result <= changes.size
  claim every i in result..changes.size { now < changes[i].start * rate }
  claim result == 0 or changes[result - 1].start * rate <= now

  last = changes.last() else return 0
  if last.start * rate <= now {
    changes.size
  } else {
    started(changes[..changes.size - 1], now, rate)
  }
}

pub spec fn level(
  show: Show,
  changes: [Change],
  control: Control,
  now: Ticks,
  rate: FrameRate,
) -> Level {
  fade_after(show, changes[..started(changes, now, rate)], control, rate).level_at(now)
}

pub spec fn contribution(
  show: Show,
  changes: [Change],
  submaster: Size,
  channel: Size,
  now: Ticks,
  rate: FrameRate,
) -> Level {
  stored = show.submasters.get(submaster)?.look.get(channel) else return 0
  scale(stored, level(show, changes, :slider(submaster), now, rate))
}

// The highest of what the cues and the first `count` submasters give a channel.
pub spec fn highest(
  show: Show,
  changes: [Change],
  channel: Size,
  count: Size,
  now: Ticks,
  rate: FrameRate,
) -> Level {
  claim level(show, changes, :channel(channel), now, rate) <= result
  claim every i in 0..count { contribution(show, changes, i, channel, now, rate) <= result }
  claim result == level(show, changes, :channel(channel), now, rate)
    or any i in 0..count { result == contribution(show, changes, i, channel, now, rate) }

  if count == 0 { return level(show, changes, :channel(channel), now, rate) }
  max(
    highest(show, changes, channel, count - 1, now, rate),
    contribution(show, changes, count - 1, channel, now, rate),
  )
}

// Whether these are the levels that these channels' dimmers put out.
pub spec fn are_outputs(
  levels: [Level],
  chosen: [Size],
  show: Show,
  changes: [Change],
  now: Ticks,
  rate: FrameRate,
) -> Bool {
  levels.size == chosen.size and every column, channel in chosen {
    requested = highest(show, changes, channel, show.submasters.size, now, rate)
    channel < show.channels.size
      and levels[column] == show.channels[channel].curve.output(requested)
  }
}

pub spec fn has_landed(fade: Fade, now: Int) -> Bool { fade.start + fade.duration <= now }

// Whether this change ends a half of a split delay that no channel was given.
pub spec fn is_unused(show: Show, changes: [Change], turn: Int, rate: FrameRate) -> Bool {
  changes.get(turn)?.step is some(:take_some(_, _, _)) and every channel in 0..show.channels.size {
    target(show, changes, turn, :channel(channel), rate) is none
  }
}

// Whether every change that's used has started, and every channel's and slider's last fade has
// landed.
pub spec fn is_over(show: Show, changes: [Change], now: Int, rate: FrameRate) -> Bool {
  all_started = every turn, change in changes {
    change.start * rate <= now or is_unused(show, changes, turn, rate)
  }

  channels_landed = every channel in 0..show.channels.size {
    has_landed(fade_after(show, changes, :channel(channel), rate), now)
  }

  sliders_landed = every submaster in 0..show.submasters.size {
    has_landed(fade_after(show, changes, :slider(submaster), rate), now)
  }

  all_started and channels_landed and sliders_landed
}
