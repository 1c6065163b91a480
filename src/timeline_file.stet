// Reads a timeline. README.md describes the format.
import ./follow_on
import ./show { Event, Show }
import ./syntax { Line }
import ./timing { max_millis }

// Returns the events in the order of their lines, which needn't be the order of their times.
// A firing's follow-ons come directly after it, as if they had been written there.
pub fn parse(file: Str, show: Show) -> List<Event> {
  claim if succeeds { not file.has(0) }

  var timeline = List<Event>()
  for line in syntax.lines(file) {
    event = read_event(line, show)
    follow_on.write_out(edit timeline, event, show) catch e {
      fail line.mistake(
        "the follow-on '{show.cues[e.cue].name}' would fire after {max_millis / 1000} seconds"
      )
    }
  }

  timeline
}

fn read_event(line: Line, show: Show) -> Event {
  (before, setting) = line.text.cut('@')
  match (before.words().list(), setting.map(text => text.words().list())) {
    ([time, "go", name], none) => {
      cue = show.cue_names.position(name) else fail line.mistake("the cue file has no cue '{name}'")
      Event { at: line.seconds(time), action: :go(cue) }
    }
    ([time, "sub", name], some([level])) => read_slide(line, show, time, name, level, "0")
    ([time, "sub", name], some([level, "fade", fade])) =>
      read_slide(line, show, time, name, level, fade)
    else =>
      fail line.mistake("expected 'SECONDS go CUE' or 'SECONDS sub NAME @ LEVEL [fade SECONDS]'")
  }
}

fn read_slide(line: Line, show: Show, time: Str, name: Str, level: Str, fade: Str) -> Event {
  submaster = show.submaster_names.position(name)
    else fail line.mistake("the cue file has no submaster '{name}'")
  Event { at: line.seconds(time), action: :slide(submaster, line.level(level), line.seconds(fade)) }
}
