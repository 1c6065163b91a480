// Reads a timeline. README.md describes the format.
import ./show { Event, Show }
import ./syntax { Line }

// Returns the events in the order of their lines, which needn't be the order of their times.
pub fn parse(file: Str, show: Show) -> List<Event> {
  cues = positions(show.cues.map(cue => cue.name))
  syntax.lines(file).map(line => read_event(line, cues))
}

fn positions(names: [Text]) -> Map<Text, Size> {
  var found = Map<Text, Size>()
  for position, name in names { found[name] = position }
  found
}

fn read_event(line: Line, cues: Map<Text, Size>) -> Event {
  match line.words() {
    [time, "go", name] => {
      cue = cues.get(name) else fail line.mistake("the cue file has no cue '{name}'")
      Event { at: line.seconds(time), action: :go(cue) }
    }
    else => fail line.mistake("expected 'SECONDS go CUE'")
  }
}
