fn curve_of(pairs: List<(Level, Level)>) -> Curve? {
  Curve.of(pairs.map(((requested, output)) => Row { requested, output }))
}

test "levels between rows are on a straight line, and halves round up" {
  curve = curve_of([(0, 10), (4, 12), (8, 10), (9, full), (full, full)]) else panic("it's valid")
  expect List.filled_by(11, level => curve.output(level))
    == [10, 11, 11, 12, 12, 12, 11, 11, 10, full, full]
}

test "a table can have a row for every level" {
  curve = curve_of(List.filled_by(full + 1, i => (i, full - i))) else panic("it's valid")
  for level in 0..=full { expect curve.output(level) == full - level }
}

test "a table has to rise from 0 to full" {
  expect curve_of([]) is none
  expect curve_of([(0, 0)]) is none
  expect curve_of([(1, 0), (full, 0)]) is none
  expect curve_of([(0, 0), (full - 1, 0)]) is none
  expect curve_of([(0, 0), (5, 0), (5, 1), (full, 0)]) is none
  expect curve_of([(0, 0), (6, 0), (5, 1), (full, 0)]) is none
}
