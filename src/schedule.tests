import ./show { Cue }

test "changes go by their starts, then by their firings, and then by their lines" {
  show = Show { cues: [Cue { name: "late", delay: 10, fade: 3 }, Cue { name: "prompt" }] }
  timeline = [
    Event { at: 10, action: :slide(0, 9, 7) },
    Event { at: 10, action: :go(1) },
    Event { at: 0, action: :go(0) },
    Event { at: 9, action: :go(1) },
  ]
  expect of(show, timeline).map(change => (change.start, change.duration, change.action))
    == [(9, 0, :go(1)), (10, 3, :go(0)), (10, 7, :slide(0, 9, 7)), (10, 0, :go(1))]
}
