// Proves what one line of the timeline does to the lights, whatever else is in the show. Each proof
// is about the line whose turn in the schedule is `turn`, and every line has a turn.
import ./fade { Fade, Ticks }
import ./level { Level }
import ./rules { Control, fade_after, fade_time, started, target }
import ./schedule { Change, Step, goes_before, in_order, is_schedule }
import ./show { Event, Show }
import ./timing { FrameRate }

// From the end of its delay until another line takes over, a firing fades from the level that the
// earlier lines had reached, and lands exactly when its fade time is up.
pub proof fn lands_on_time(
  show: Show,
  timeline: [Event],
  changes: [Change],
  turn: Size,
  control: Control,
  to: Level,
  now: Ticks,
  rate: FrameRate,
) {
  require is_schedule(changes, show, timeline), turn < changes.size

  spec start = changes[turn].start * rate
  spec time = fade_time(show, changes[turn].step)

  require target(show, changes, turn, control, rate) == to, start <= now
  require every i, other in changes {
    if goes_before(changes[turn], other) and other.start * rate <= now {
      target(show, changes, i, control, rate) is none
    }
  }

  spec from = rules.level(show, changes[..turn], control, start, rate)
  spec duration = (if to < from { time.down } else { time.up }) * rate
  spec level = rules.level(show, changes, control, now, rate)
  claim level == Fade { from, to, start, duration }.level_at(now)
  claim if now >= start + duration { level == to }
  claim if now < start + duration and from != to { level != to }

  made = started(changes, now, rate)
  prove in_order(changes)
  unmentioned(show, changes, turn + 1, made, control, rate)
}

// Whether a step would take no time to get from this level to its target, if it has one.
spec fn snaps(show: Show, step: Step, from: Level, goal: Level?) -> Bool {
  to = goal else return false
  time = fade_time(show, step)
  (if to < from { time.down } else { time.up }) == 0
}

// The audience sees no jump: where cues start, the level is the one that the changes which started
// earlier would have given. Only a change that takes no time is let off.
pub proof fn never_jumps(
  show: Show,
  changes: [Change],
  earlier: Size,
  control: Control,
  now: Ticks,
  rate: FrameRate,
) {
  require in_order(changes), earlier <= changes.size
  require every i in 0..changes.size { (i < earlier) == (changes[i].start * rate < now) }

  spec reached = rules.level(show, changes[..earlier], control, now, rate)

  require every i, change in changes {
    if change.start * rate == now {
      not snaps(show, change.step, reached, target(show, changes, i, control, rate))
    }
  }

  claim rules.level(show, changes, control, now, rate) == reached

  made = started(changes, now, rate)
  taken_over_smoothly(show, changes, earlier, made, control, now, rate)
}

// A line may as well not be there while it's in its delay, and for whatever it doesn't mention.
pub proof fn leaves_alone(
  show: Show,
  changes: [Change],
  turn: Size,
  control: Control,
  now: Ticks,
  rate: FrameRate,
) {
  require in_order(changes), turn < changes.size
  require now < changes[turn].start * rate or target(show, changes, turn, control, rate) is none
  claim rules.level(show, changes, control, now, rate)
    == rules.level(show, changes.without(turn), control, now, rate)

  made = started(changes, now, rate)
  if turn < made { dropped(show, changes[..made], turn, control, rate) }
}

proof fn unmentioned(
  show: Show,
  changes: [Change],
  low: Size,
  high: Size,
  control: Control,
  rate: FrameRate,
) {
  require low <= high <= changes.size
  require every i in low..high { target(show, changes, i, control, rate) is none }
  claim fade_after(show, changes[..high], control, rate)
    == fade_after(show, changes[..low], control, rate)

  if low < high { unmentioned(show, changes, low, high - 1, control, rate) }
}

proof fn taken_over_smoothly(
  show: Show,
  changes: [Change],
  low: Size,
  high: Size,
  control: Control,
  now: Ticks,
  rate: FrameRate,
) {
  require low <= high <= changes.size

  spec reached = fade_after(show, changes[..low], control, rate).level_at(now)

  require every i in low..high {
    changes[i].start * rate == now
      and not snaps(show, changes[i].step, reached, target(show, changes, i, control, rate))
  }

  claim fade_after(show, changes[..high], control, rate).level_at(now) == reached

  if low < high {
    taken_over_smoothly(show, changes, low, high - 1, control, now, rate)
  }
}

proof fn dropped(show: Show, changes: [Change], turn: Size, control: Control, rate: FrameRate) {
  require turn < changes.size, target(show, changes, turn, control, rate) is none
  claim fade_after(show, changes, control, rate)
    == fade_after(show, changes.without(turn), control, rate)

  last = changes.size - 1
  if turn < last { dropped(show, changes[..last], turn, control, rate) }
}
