import ./level { full }

test "a fade moves in a straight line, and rounds toward where it began" {
  up = Fade { from: 0, to: 10, start: 100, duration: 4 }
  expect [99, 100, 101, 102, 103, 104, 105].map(now => up.level_at(now)) == [0, 0, 2, 5, 7, 10, 10]

  down = Fade { from: 10, to: 0, start: 100, duration: 4 }
  expect [100, 101, 102, 103, 104].map(now => down.level_at(now)) == [10, 8, 5, 3, 0]
}

test "a fade that takes no time is on target as it starts" {
  snap = Fade { from: 7, to: 900, start: 5, duration: 0 }
  expect snap.level_at(4) == 7
  expect snap.level_at(5) == 900
}

test "the longest fade lands on its last tick" {
  duration = Int.max_value()
  fade = Fade { to: full, duration }
  expect fade.level_at(duration / 2) == 32_767
  expect fade.level_at(duration - 1) == full - 1
  expect fade.level_at(duration) == full
}
