import ./show { Cue, Times }
import ./split { Split }

test "changes go by their starts, then by their firings, and then by their lines" {
  late = Part { times: Times { delay: Split.both(10) } }
  show = Show { cues: [Cue { name: "late", parts: [late] }, Cue { name: "prompt" }] }
  timeline = [
    Event { at: 10, action: :slide(0, 9, 7) },
    Event { at: 10, action: :go(1) },
    Event { at: 0, action: :go(0) },
    Event { at: 9, action: :go(1) },
  ]
  expect of(show, timeline).map(change => (change.start, change.position, change.step))
    == [(9, 3, :empty_cue), (10, 2, :take_all(0, 0)), (10, 0, :slide(0, 9, 7)), (10, 1, :empty_cue)]
}
