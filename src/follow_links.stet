// Links each cue to its follow-on. That waits for the end of the cue file, since the next cue may
// be declared below.
import graph { Graph }
import ./show { Cue, Follow }
import ./syntax { Mistake }
import ./timing { Millis }

// A follow-on as its cue's heading gives it.
pub data NamedFollow { line: Int, cue: Size, after: Millis, next: Text }

pub fn assign(follows: [NamedFollow], edit cues: [Cue], cue_names: Set<Text>) {
  for follow in follows {
    next = cue_names.position(follow.next) else fail Mistake {
      line: follow.line,
      message: "there's no cue '{follow.next}' to follow this one",
    }

    cues[follow.cue].follow = Follow { after: follow.after, next }
  }

  refuse_loops(follows, cues)
}

// A cue that only leads into a loop isn't the one to report.
fn refuse_loops(follows: [NamedFollow], cues: [Cue]) {
  links = Graph.of(cues, (edit edges, cue) => {
    if cue.follow is some(follow) { edges.add(follow.next) }
  })

  components = links.strongly_connected_components()
  if follows.first_where(follow => links.is_on_cycle(components, follow.cue)) is some(first) {
    fail Mistake {
      line: first.line,
      message: "the follow-ons from cue '{cues[first.cue].name}' loop back to it",
    }
  }
}
