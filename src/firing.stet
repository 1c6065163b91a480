// Proves what one line of the timeline does to the lights, whatever else is in the show. Each proof
// is about the line whose turn in the schedule is `turn`, and every line has a turn.
import ./fade { Fade, Ticks }
import ./level { Level }
import ./rules {
  Control, FiredPart, fade_after, fade_time, started, target, track_after, unmentioned,
}
import ./schedule { Change, Step, goes_before, in_order, is_schedule }
import ./show { Event, Show }
import ./timing { FrameRate }

// From the end of its delay until another line takes over, a firing fades from the level that the
// earlier lines had reached, and lands exactly when its fade time is up.
pub proof fn lands_on_time(
  show: Show,
  timeline: [Event],
  changes: [Change],
  turn: Size,
  control: Control,
  to: Level,
  now: Ticks,
  rate: FrameRate,
) {
  require is_schedule(changes, show, timeline), turn < changes.size

  spec start = changes[turn].start * rate
  spec time = fade_time(show, changes[turn].step)

  require target(show, changes, turn, control, rate) == to, start <= now
  require every i, other in changes {
    if goes_before(changes[turn], other) and other.start * rate <= now {
      target(show, changes, i, control, rate) is none
    }
  }

  spec from = rules.level(show, changes[..turn], control, start, rate)
  spec duration = (if to < from { time.down } else { time.up }) * rate
  spec level = rules.level(show, changes, control, now, rate)
  claim level == Fade { from, to, start, duration }.level_at(now)
  claim if now >= start + duration { level == to }
  claim if now < start + duration and from != to { level != to }

  made = started(changes, now, rate)
  prove in_order(changes)
  unmentioned(show, changes, turn + 1, made, control, rate)
}

// Whether a step would take no time to get from this level to its target, if it has one.
spec fn snaps(show: Show, step: Step, from: Level, goal: Level?) -> Bool {
  to = goal else return false
  time = fade_time(show, step)
  (if to < from { time.down } else { time.up }) == 0
}

// The audience sees no jump: where cues start, the level is the one that the changes which started
// earlier would have given. Only a change that takes no time is let off.
pub proof fn never_jumps(
  show: Show,
  changes: [Change],
  earlier: Size,
  control: Control,
  now: Ticks,
  rate: FrameRate,
) {
  require in_order(changes), earlier <= changes.size
  require every i in 0..changes.size { (i < earlier) == (changes[i].start * rate < now) }

  spec reached = rules.level(show, changes[..earlier], control, now, rate)

  require every i, change in changes {
    if change.start * rate == now {
      not snaps(show, change.step, reached, target(show, changes, i, control, rate))
    }
  }

  claim rules.level(show, changes, control, now, rate) == reached

  made = started(changes, now, rate)
  taken_over_smoothly(show, changes, earlier, made, control, now, rate)
}

spec fn without_event(changes: [Change], position: Size) -> [Change] {
  changes.filter(change => change.position != position)
}

// A line may as well not be there for whatever it hasn't taken over: the channels that are still in
// their delay, and all that it doesn't mention.
pub proof fn leaves_alone(
  show: Show,
  changes: [Change],
  position: Size,
  control: Control,
  now: Ticks,
  rate: FrameRate,
) {
  require in_order(changes)
  require every turn, change in changes {
    if change.position == position {
      now < change.start * rate or target(show, changes, turn, control, rate) is none
    }
  }

  claim rules.level(show, changes, control, now, rate)
    == rules.level(show, without_event(changes, position), control, now, rate)

  if changes.last() is some(last) and now < last.start * rate {
    leaves_alone(show, changes[..changes.size - 1], position, control, now, rate)
  } else {
    dropped(show, changes, position, control, rate)
  }
}

proof fn taken_over_smoothly(
  show: Show,
  changes: [Change],
  low: Size,
  high: Size,
  control: Control,
  now: Ticks,
  rate: FrameRate,
) {
  require low <= high <= changes.size

  spec reached = fade_after(show, changes[..low], control, rate).level_at(now)

  require every i in low..high {
    changes[i].start * rate == now
      and not snaps(show, changes[i].step, reached, target(show, changes, i, control, rate))
  }

  claim fade_after(show, changes[..high], control, rate).level_at(now) == reached

  if low < high {
    taken_over_smoothly(show, changes, low, high - 1, control, now, rate)
  }
}

proof fn dropped(show: Show, changes: [Change], position: Size, control: Control, rate: FrameRate) {
  require every turn, change in changes {
    if change.position == position { target(show, changes, turn, control, rate) is none }
  }

  spec whole = track_after(show, changes, control, rate)
  spec rest = track_after(show, without_event(changes, position), control, rate)
  claim whole.fade == rest.fade
  claim every fired: FiredPart {
    fired.position == position or whole.ways.get(fired) == rest.ways.get(fired)
  }

  if changes.size > 0 {
    dropped(show, changes[..changes.size - 1], position, control, rate)
  }
}
