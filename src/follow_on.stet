// Turns follow-ons into ordinary firings, so that nothing later can tell the two apart.
import ./show { Event, Follow, Show }
import ./timing { Millis, max_millis }

// This cue would be fired after the latest time that there is.
pub data TooLate { cue: Size }

spec fn follow_of(event: Event, show: Show) -> Follow? {
  :go(cue) = event.action else return none
  show.cues.get(cue)?.follow
}

// Whether `next` is the line that would be written by hand for the event's follow-on.
spec fn follows_on(next: Event, event: Event, show: Show) -> Bool {
  follow = follow_of(event, show) else return false
  next.at == event.at + follow.after and next.action == :go(follow.next)
}

// Adds the event to the timeline, and then its chain of follow-ons, which mustn't loop.
pub fn write_out(edit timeline: List<Event>, event: Event, show: Show) {
  spec first = old timeline.size
  claim first < timeline.size and timeline[..first + 1] == old timeline + [event]
  claim every i in first + 1..timeline.size { follows_on(timeline[i], timeline[i - 1], show) }

  // It only stops short of the chain's end if the next firing would be too late, and then it fails.
  claim timeline.last() is some(end) and match follow_of(end, show) {
    some(follow) => fails and end.at + follow.after > max_millis
    none => succeeds
  }

  var last = event
  timeline.push(last)
  while last.action is :go(cue) and show.cues[cue].follow is some(follow) {
    invariant timeline.last() == last

    at = Millis.of(last.at + follow.after) else fail TooLate { cue: follow.next }
    last = Event { at, action: :go(follow.next) }
    timeline.push(last)
  }
}
