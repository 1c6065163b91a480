// Puts a timeline in the order that its events begin to move the lights. All of this is in
// milliseconds, so the frame rate can't affect it.
import ./show { Action, Event, Show }
import ./timing { Millis, StartMillis }

// An event, with the time at which it begins to move the lights.
pub data Change {
  start: StartMillis,
  duration: Millis,
  fired: Millis,
  action: Action,
  position: ProofOnly<Size>,  // Of its event in the timeline.
}

// A cue starts as its delay ends, and a slider as it's moved.
pub spec fn start_of(event: Event, show: Show) -> Int {
  :go(cue) = event.action else return event.at
  event.at + (show.cues.get(cue)?.delay else 0)
}

pub spec fn duration_of(event: Event, show: Show) -> Int {
  match event.action {
    :go(cue) => show.cues.get(cue)?.fade else 0
    :slide(_, _, fade) => fade
  }
}

// Events that start together go in the order that they were fired, and then in the order of their
// lines. So the last of them wins.
pub spec fn goes_before(a: Int, b: Int, show: Show, timeline: [Event]) -> Bool {
  first = timeline.get(a) else return false
  second = timeline.get(b) else return false
  if start_of(first, show) != start_of(second, show) {
    return start_of(first, show) < start_of(second, show)
  }

  if first.at != second.at { first.at < second.at } else { a < b }
}

pub spec fn Change.follows(self, show: Show, timeline: [Event]) -> Bool {
  event = timeline.get(@position) else return false
  @start == start_of(event, show)
    and @duration == duration_of(event, show)
    and @fired == event.at
    and @action == event.action
}

// Whether `changes` has each of the timeline's events once, with its times, and in its turn.
pub spec fn is_schedule(changes: [Change], show: Show, timeline: [Event]) -> Bool {
  none_is_made_up = every change in changes { change.follows(show, timeline) }
  none_is_lost = every position in 0..timeline.size {
    any change in changes { change.position == position }
  }

  each_has_its_turn = every i in 0..changes.size {
    every j in i + 1..changes.size {
      goes_before(changes[i].position, changes[j].position, show, timeline)
    }
  }

  changes.size == timeline.size and none_is_made_up and none_is_lost and each_has_its_turn
}

pub spec fn in_order(changes: [Change]) -> Bool {
  every i in 0..changes.size {
    every j in i..changes.size { changes[i].start <= changes[j].start }
  }
}

fn change_for(position: Size, show: Show, timeline: [Event]) -> Change {
  claim result.position == position and result.follows(show, timeline)

  event = timeline[position]
  (delay, fade) = match event.action {
    :go(cue) => (show.cues[cue].delay, show.cues[cue].fade)
    :slide(_, _, length) => (0, length)
  }

  Change {
    start: event.at + delay,
    duration: fade,
    fired: event.at,
    action: event.action,
    position: proof_only(position),
  }
}

pub fn of(show: Show, timeline: [Event]) -> List<Change> {
  claim in_order(result)
  claim is_schedule(result, show, timeline)

  // The sort is stable, which keeps the order of the lines.
  List
    .filled_by(timeline.size, position => change_for(position, show, timeline))
    .sorted_by(change => (change.start, change.fired))
}
