// Turns follow-ons into ordinary firings, so that nothing later can tell the two apart.
import ./show { Event, Show }
import ./timing { Millis }

// This cue would be fired after the latest time that there is.
pub data TooLate { cue: Size }

// Adds the event to the timeline, and then its chain of follow-ons, which mustn't loop.
pub fn write_out(edit timeline: List<Event>, event: Event, show: Show) {
  var last = event
  timeline.push(last)
  while last.action is :go(cue) and show.cues[cue].follow is some(follow) {
    at = Millis.of(last.at + follow.after) else fail TooLate { cue: follow.next }
    last = Event { at, action: :go(follow.next) }
    timeline.push(last)
  }
}
