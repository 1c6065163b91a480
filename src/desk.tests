test "an interrupted fade hands over the level that it has reached" {
  next = taken_over(Fade { to: 1000, duration: 10 }, 0, 4, Split.both(2), 1)
  expect [4, 5, 6].map(now => next.level_at(now)) == [400, 200, 0]
}
