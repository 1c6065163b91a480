// Proves what one line of the timeline does to the lights, whatever else is in the show. A `turn`
// is a change's place in the schedule.
import ./fade { Fade, Ticks }
import ./level { Level }
import ./rules { Control, fade_after, fade_time, started, target, track_after }
import ./schedule { Change, FiredPart, Step, goes_before, in_order, is_schedule, part_of }
import ./show { Event, Show }
import ./split { Way }
import ./timing { FrameRate }

// A firing takes each of its channels over exactly once, after the delay that's chosen from the
// level that it would have taken over with no delay. Only the `earlier` changes have a say in that.
pub proof fn waits_its_own_delay(
  show: Show,
  timeline: [Event],
  changes: [Change],
  fired: FiredPart,
  channel: Size,
  to: Level,
  earlier: Size,
  rate: FrameRate,
) {
  require is_schedule(changes, show, timeline), earlier <= changes.size
  require timeline.get(fired.position)?.action == :go(fired.cue)
  require part_of(show, fired.cue, fired.part)?.look.get(channel) == to
  require every other, part in show.cues[fired.cue].parts {
    other == fired.part or not part.look.has(channel)
  }

  spec at = timeline[fired.position].at
  spec undelayed = Change {
    start: at,
    fired: at,
    position: fired.position,
    step: :take_all(fired.cue, fired.part),
  }

  require every i, change in changes { (i < earlier) == goes_before(change, undelayed) }

  spec times = show.cues[fired.cue].parts[fired.part].times
  spec is_down = to < rules.level(show, changes[..earlier], :channel(channel), at * rate, rate)
  spec way = if is_down { Way.down } else { Way.up }
  spec takeover = Change {
    ..undelayed,
    start: at + if is_down { times.delay.down } else { times.delay.up },
    step: if times.delay.up == times.delay.down {
      undelayed.step
    } else {
      :take_some(fired.cue, fired.part, way)
    },
  }

  claim changes.has(takeover) and fade_time(show, takeover.step) == times.fade
  claim every turn, change in changes {
    if change.position == fired.position {
      target(show, changes, turn, :channel(channel), rate)
        == if change == takeover { some(to) } else { none }
    }
  }

  prove takeover.follows(show, timeline)
  if times.delay.up != times.delay.down {
    choice = Change { ..undelayed, step: :choose_delays(fired.cue, fired.part) }
    prove choice.follows(show, timeline)
    prove changes.has(choice)
    prove earlier < changes.size and changes[earlier] == choice
    prove started(changes[..earlier], at * rate, rate) == earlier
    prove track_after(show, changes[..earlier + 1], :channel(channel), rate).ways.get(fired) == way
    prove every turn in earlier + 1..changes.size {
      track_after(show, changes[..turn], :channel(channel), rate).ways.get(fired) == way
    } by {
      choice_stands(show, changes, earlier + 1, turn, fired, :channel(channel), rate)
    }
  }
}

// From the end of its delay until another line takes over, a firing fades from the level that the
// earlier lines had reached, and lands exactly when its fade time is up.
pub proof fn lands_on_time(
  show: Show,
  timeline: [Event],
  changes: [Change],
  turn: Size,
  control: Control,
  to: Level,
  now: Ticks,
  rate: FrameRate,
) {
  require is_schedule(changes, show, timeline), turn < changes.size

  spec start = changes[turn].start * rate
  spec time = fade_time(show, changes[turn].step)

  require target(show, changes, turn, control, rate) == to, start <= now
  require every i, other in changes {
    if goes_before(changes[turn], other) and other.start * rate <= now {
      target(show, changes, i, control, rate) is none
    }
  }

  spec from = rules.level(show, changes[..turn], control, start, rate)
  spec duration = (if to < from { time.down } else { time.up }) * rate
  spec level = rules.level(show, changes, control, now, rate)
  claim level == Fade { from, to, start, duration }.level_at(now)
  claim if now >= start + duration { level == to }
  claim if now < start + duration and from != to { level != to }

  // It's never raised in the down time, or lowered in the up time.
  claim if level > from {
    level == Fade { from, to, start, duration: time.up * rate }.level_at(now)
  }

  claim if level < from {
    level == Fade { from, to, start, duration: time.down * rate }.level_at(now)
  }

  made = started(changes, now, rate)
  prove in_order(changes)
  fade_stands(show, changes, turn + 1, made, control, rate)
}

// Whether a step would take no time to get from this level to its target, if it has one.
spec fn snaps(show: Show, step: Step, from: Level, goal: Level?) -> Bool {
  to = goal else return false
  time = fade_time(show, step)
  (if to < from { time.down } else { time.up }) == 0
}

// The audience sees no jump: where cues start, the level is the one that the changes which started
// earlier would have given. Only a change that takes no time is let off.
pub proof fn never_jumps(
  show: Show,
  changes: [Change],
  earlier: Size,
  control: Control,
  now: Ticks,
  rate: FrameRate,
) {
  require in_order(changes), earlier <= changes.size
  require every i in 0..changes.size { (i < earlier) == (changes[i].start * rate < now) }

  spec reached = rules.level(show, changes[..earlier], control, now, rate)

  require every i, change in changes {
    if change.start * rate == now {
      not snaps(show, change.step, reached, target(show, changes, i, control, rate))
    }
  }

  claim rules.level(show, changes, control, now, rate) == reached

  made = started(changes, now, rate)
  taken_over_smoothly(show, changes, earlier, made, control, now, rate)
}

spec fn without_event(changes: [Change], position: Size) -> [Change] {
  changes.filter(change => change.position != position)
}

// A line may as well not be there for whatever it hasn't taken over: the channels that are still in
// their delay, and all that it doesn't mention.
pub proof fn leaves_alone(
  show: Show,
  changes: [Change],
  position: Size,
  control: Control,
  now: Ticks,
  rate: FrameRate,
) {
  require in_order(changes)
  require every turn, change in changes {
    if change.position == position {
      now < change.start * rate or target(show, changes, turn, control, rate) is none
    }
  }

  claim rules.level(show, changes, control, now, rate)
    == rules.level(show, without_event(changes, position), control, now, rate)

  if changes.last() is some(last) and now < last.start * rate {
    leaves_alone(show, changes[..changes.size - 1], position, control, now, rate)
  } else {
    same_without_event(show, changes, position, control, rate)
  }
}

// A control keeps its fade through a run of changes, if none of them takes it over.
pub proof fn fade_stands(
  show: Show,
  changes: [Change],
  low: Size,
  high: Size,
  control: Control,
  rate: FrameRate,
) {
  require low <= high <= changes.size
  require every i in low..high { target(show, changes, i, control, rate) is none }
  claim fade_after(show, changes[..high], control, rate)
    == fade_after(show, changes[..low], control, rate)

  if low < high { fade_stands(show, changes, low, high - 1, control, rate) }
}

// A control keeps the half of a delay that a firing gave it, through a run of other changes.
proof fn choice_stands(
  show: Show,
  changes: [Change],
  low: Size,
  high: Size,
  fired: FiredPart,
  control: Control,
  rate: FrameRate,
) {
  require low <= high <= changes.size
  require every i in low..high {
    changes[i].position != fired.position
      or changes[i].step != :choose_delays(fired.cue, fired.part)
  }

  claim track_after(show, changes[..high], control, rate).ways.get(fired)
    == track_after(show, changes[..low], control, rate).ways.get(fired)

  if low < high {
    choice_stands(show, changes, low, high - 1, fired, control, rate)
  }
}

// A run of changes that all start now leaves the level as it was, if none of them snaps.
proof fn taken_over_smoothly(
  show: Show,
  changes: [Change],
  low: Size,
  high: Size,
  control: Control,
  now: Ticks,
  rate: FrameRate,
) {
  require low <= high <= changes.size

  spec reached = fade_after(show, changes[..low], control, rate).level_at(now)

  require every i in low..high {
    changes[i].start * rate == now
      and not snaps(show, changes[i].step, reached, target(show, changes, i, control, rate))
  }

  claim fade_after(show, changes[..high], control, rate).level_at(now) == reached

  if low < high {
    taken_over_smoothly(show, changes, low, high - 1, control, now, rate)
  }
}

// If an event never takes a control over, leaving it out changes neither that control's fade nor
// the delays that other events choose for it.
proof fn same_without_event(
  show: Show,
  changes: [Change],
  position: Size,
  control: Control,
  rate: FrameRate,
) {
  require every turn, change in changes {
    if change.position == position { target(show, changes, turn, control, rate) is none }
  }

  spec whole = track_after(show, changes, control, rate)
  spec rest = track_after(show, without_event(changes, position), control, rate)
  claim whole.fade == rest.fade
  claim every fired: FiredPart {
    fired.position == position or whole.ways.get(fired) == rest.ways.get(fired)
  }

  if changes.size > 0 {
    same_without_event(show, changes[..changes.size - 1], position, control, rate)
  }
}
