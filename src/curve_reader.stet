// Collects a cue file's curves. They're given to the channels at the end of the file, since the one
// for all channels also covers those that are declared below it.
import ./curve { Curve, Row }
import ./show { Channel, Show }
import ./syntax { Line, Mistake }

// A curve's rows so far, and the line of its heading.
data Table { line: Int, rows: List<Row> = [] }

pub type CurveReader {
  tables: List<Table> = [],
  own_tables: Map<Size, Size> = Map(),  // By channel.
  default_table: Size? = none,
}

pub fn CurveReader.new() -> CurveReader { CurveReader {} }

// A curve that names no channels is for all those that have none of their own.
pub fn CurveReader.add_curve(edit self, line: Line, channels: [Size], show: Show) {
  position = @tables.size
  if channels.is_empty() {
    if @default_table is not none {
      fail line.mistake("there's already a curve for all channels")
    }

    @default_table = position
  }

  for channel in channels {
    if @own_tables.has(channel) {
      fail line.mistake("channel '{show.channels[channel].name}' already has a curve")
    }

    @own_tables[channel] = position
  }

  @tables.push(Table { line: line.number })
}

// Adds a row to the latest curve.
pub fn CurveReader.add_row(edit self, line: Line, requested: Str, output: Str) {
  row = Row { requested: line.level(requested), output: line.level(output) }
  edit rows = @tables[@tables.size - 1].rows
  if rows.last() is some(previous) and previous.requested >= row.requested {
    fail line.mistake("a curve's requested levels must rise from row to row")
  }

  rows.push(row)
}

fn Table.curve(self) -> Curve {
  Curve.of(@rows) else fail Mistake {
    line: @line,
    message: "a curve's first row must be for 0, and its last for 100%",
  }
}

pub fn CurveReader.assign(self, edit channels: [Channel]) {
  curves = @tables.map(table => Frozen.of(table.curve()))
  for position, edit channel in channels {
    if (@own_tables.get(position) else @default_table) is some(table) {
      channel.curve = curves[table]
    }
  }
}
