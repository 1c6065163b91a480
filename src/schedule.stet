// Breaks a timeline's events into steps, and puts those in the order that they happen. All of this
// is in milliseconds, so the frame rate can't affect it.
import ./level { Level }
import ./show { Action, Event, Part, Show }
import ./split { Way }
import ./timing { Millis, StartMillis }

// Which channels get which half of a split delay depends on their levels. So both halves have a
// step, and it's left to playback to find their channels.
pub type Step =
  | take_all(cue: Size, part: Size)             // The part's single delay ends.
  | choose_delays(cue: Size, part: Size)        // A part with a split delay is fired.
  | take_some(cue: Size, part: Size, way: Way)  // One half of that delay ends.
  | empty_cue                                   // The delay of a cue with no channels ends.
  | slide(submaster: Size, to: Level, fade: Millis)

// A step, with the time at which it happens.
pub data Change {
  start: StartMillis,
  fired: Millis,
  position: Size,  // Of its event in the timeline.
  step: Step,
}

// A part of a cue, as it's fired by the event at this position in the timeline.
pub data FiredPart { position: Size, cue: Size, part: Size }

pub spec fn part_of(show: Show, cue: Size, part: Size) -> Part? {
  show.cues.get(cue)?.parts.get(part)
}

// How long after the action a step happens, or none if the action has no such step.
pub spec fn delay_of(step: Step, action: Action, show: Show) -> Millis? {
  match step {
    :take_all(cue, part) if action == :go(cue) => {
      delay = try part_of(show, cue, part)?.times.delay
      if delay.up == delay.down { delay.up } else { none }
    }
    :choose_delays(cue, part) | :take_some(cue, part, _) if action == :go(cue) => {
      delay = try part_of(show, cue, part)?.times.delay
      if delay.up == delay.down { return none }
      :take_some(_, _, way) = step else return 0
      if way == :down { delay.down } else { delay.up }
    }
    :empty_cue if action is :go(cue) => {
      fired = try show.cues.get(cue)
      if fired.parts.is_empty() { fired.times.delay.up } else { none }
    }
    :slide(submaster, to, fade) if action == :slide(submaster, to, fade) => 0
    else => none
  }
}

pub spec fn Change.follows(self, show: Show, timeline: [Event]) -> Bool {
  event = timeline.get(@position) else return false
  delay = delay_of(@step, event.action, show) else return false
  @fired == event.at and @start == event.at + delay
}

// Where a change comes when they're listed line by line, before they're sorted by time. That goes
// by its event, then by its part, and then by its step among that part's.
spec fn Change.list_key(self) -> (Int, Int, Int) {
  match @step {
    :take_all(_, part) | :choose_delays(_, part) => (@position, part, 0)
    :take_some(_, part, :up) => (@position, part, 1)
    :take_some(_, part, :down) => (@position, part, 2)
    :empty_cue | :slide(_, _, _) => (@position, 0, 0)
  }
}

// Changes that start together go in the order that they were fired, and then in the order of their
// lines. So the last of them wins.
pub spec fn goes_before(a: Change, b: Change) -> Bool {
  if a.start != b.start { return a.start < b.start }
  if a.fired != b.fired { a.fired < b.fired } else { a.list_key() < b.list_key() }
}

// Whether `changes` has each step of each of the timeline's events once, on time and in its turn.
pub spec fn is_schedule(changes: [Change], show: Show, timeline: [Event]) -> Bool {
  none_is_made_up = every change in changes { change.follows(show, timeline) }
  none_is_lost = every change: Change {
    if change.follows(show, timeline) { changes.has(change) }
  }

  each_has_its_turn = every i in 0..changes.size {
    every j in i + 1..changes.size { goes_before(changes[i], changes[j]) }
  }

  none_is_made_up and none_is_lost and each_has_its_turn
}

pub spec fn in_order(changes: [Change]) -> Bool {
  every i in 0..changes.size {
    every j in i..changes.size { changes[i].start <= changes[j].start }
  }
}

// Whether `changes` lists, line by line, just the steps that come before this part of this event.
spec fn is_listed_up_to(
  changes: [Change],
  position: Int,
  part: Int,
  show: Show,
  timeline: [Event],
) -> Bool {
  end = (position, part, 0)
  none_is_made_up = every change in changes {
    change.follows(show, timeline) and change.list_key() < end
  }

  none_is_lost = every change: Change {
    if change.follows(show, timeline) and change.list_key() < end { changes.has(change) }
  }

  keys_rise = every i in 0..changes.size {
    every j in i + 1..changes.size { changes[i].list_key() < changes[j].list_key() }
  }

  none_is_made_up and none_is_lost and keys_rise
}

fn change_for(event: Event, position: Size, delay: Millis, step: Step) -> Change {
  Change { start: event.at + delay, fired: event.at, position, step }
}

// Adds each step of the event at this position, with the time that the event gives it.
fn add_steps(edit changes: List<Change>, position: Size, show: Show, timeline: [Event]) {
  proved require is_listed_up_to(changes, position, 0, show, timeline)
  claim is_listed_up_to(changes, position + 1, 0, show, timeline)

  event = timeline[position]
  match event.action {
    :go(cue) if show.cues[cue].parts.is_empty() =>
      changes.push(change_for(event, position, show.cues[cue].times.delay.up, :empty_cue))
    :go(cue) => for index, part in show.cues[cue].parts {
      invariant is_listed_up_to(changes, position, index, show, timeline)

      delay = part.times.delay
      if delay.up == delay.down {
        changes.push(change_for(event, position, delay.up, :take_all(cue, index)))
      } else {
        changes.push(change_for(event, position, 0, :choose_delays(cue, index)))
        changes.push(change_for(event, position, delay.up, :take_some(cue, index, :up)))
        changes.push(change_for(event, position, delay.down, :take_some(cue, index, :down)))
      }
    }
    :slide(submaster, to, fade) =>
      changes.push(change_for(event, position, 0, :slide(submaster, to, fade)))
  }
}

pub fn of(show: Show, timeline: [Event]) -> List<Change> {
  claim in_order(result)
  claim is_schedule(result, show, timeline)

  var changes = List<Change>()
  for position in 0..timeline.size { add_steps(edit changes, position, show, timeline) }

  // The sort is stable, which keeps the order of the lines.
  changes.sorted_by(change => (change.start, change.fired))
}
