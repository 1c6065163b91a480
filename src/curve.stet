// A dimmer curve: a table from requested level to output level, with straight lines between rows.
import ./level { Level, full }

pub data Row { requested: Level, output: Level }

// Outputs are free to fall, or to begin above 0, as a preheat does.
pub type Curve { pub readonly rows: List<Row> }
  claim @rows.size >= 2 and @rows[0].requested == 0 and @rows[@rows.size - 1].requested == full
  claim every i in 0..@rows.size {
    every j in i + 1..@rows.size { @rows[i].requested < @rows[j].requested }
  }

spec fn rises_to_full(rows: [Row]) -> Bool {
  rows.first()?.requested == 0
    and rows.last()?.requested == full
    and every i in 1..rows.size { rows[i - 1].requested < rows[i].requested }
}

// Returns none unless the requested levels rise from 0 to full, so that each level has one output.
pub fn Curve.of(take rows: List<Row>) -> Curve? {
  claim if result is some(curve) { curve.rows == old rows }
  claim (result is not none) == rises_to_full(old rows)

  if rows.first()?.requested != 0 or rows.last()?.requested != full { return none }
  for i in 1..rows.size {
    if rows[i - 1].requested >= rows[i].requested { return none }
  }

  Curve { rows }
}

// The curve that changes nothing.
pub fn Curve.straight() -> Curve {
  claim every level: Level { result.output(level) == level }

  Curve { rows: [Row { requested: 0, output: 0 }, Row { requested: full, output: full }] }
}

pub fn Curve.output(self, requested: Level) -> Level {
  claim every row in @rows {
    if row.requested == requested { result == row.output }
  }

  claim every i in 1..@rows.size {
    if @rows[i - 1].requested < requested <= @rows[i].requested {
      result == between(@rows[i - 1], @rows[i], requested)
    }
  }

  above = @rows.partition_point(row => row.requested < requested)
  if above == 0 { @rows[0].output } else { between(@rows[above - 1], @rows[above], requested) }
}

// Rounds to the nearest level, with halves going up.
fn between(below: Row, above: Row, requested: Level) -> Level {
  require below.requested < requested <= above.requested
  spec run = above.requested - below.requested
  spec rise = above.output - below.output
  claim -run < 2 * ((result - below.output) * run - rise * (requested - below.requested)) <= run
  claim min(below.output, above.output) <= result <= max(below.output, above.output)

  span = above.requested - below.requested
  weighted =
    below.output * (above.requested - requested) + above.output * (requested - below.requested)
  (2 * weighted + span) / (2 * span)
}
