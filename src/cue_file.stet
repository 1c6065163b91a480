// Reads a cue file. README.md describes the format.
import graph { Graph }
import unicode
import ./curve { Curve, Row }
import ./level { Level }
import ./roster { Roster }
import ./show { Channel, Cue, Follow, Look, Part, Show, Submaster, Times }
import ./syntax { Line }
import ./timing { Millis }
import ./columns { fixed_columns, has_own_names }

// The heading that the lines being read belong to.
type Section = no_heading | cue(Size) | submaster(Size) | curve(Size)

// A curve's rows so far, and the line of its heading.
data Table { line: Int, rows: List<Row> = [] }

// A follow-on as its cue's heading gives it, since the next cue may be declared below.
data NamedFollow { line: Int, cue: Size, after: Millis, next: Text }

type Reader {
  show: Show = Show {},
  section: Section = :no_heading,
  roster: Roster = Roster.new(),
  last_set_under: List<Section> = [],        // By channel.
  part_positions: Map<Times, Size> = Map(),  // In the latest cue.
  cue_positions: Map<Text, Size> = Map(),
  follows: List<NamedFollow> = [],
  submaster_names: Set<Text> = Set(),
  tables: List<Table> = [],
  own_tables: Map<Size, Size> = Map(),  // By channel.
  default_table: Size? = none,
}
  // Each channel has a name of its own, which isn't a fixed column's.
  claim @roster.names.keys() == @show.channels.map(channel => channel.name)
  claim every channel in @show.channels { not fixed_columns.has(channel.name) }

  // No cue or submaster has a character in its name that can't be seen.
  claim has_legible_names(@show)

// Whether it has no white space, and no default ignorable or control character.
spec fn is_legible(name: Str) -> Bool {
  every char in name.char_list() {
    not char.is_space()
      and not unicode.is_default_ignorable(char)
      and unicode.category(char) != :control
  }
}

spec fn has_legible_names(show: Show) -> Bool {
  (every cue in show.cues { is_legible(cue.name) })
    and every submaster in show.submasters { is_legible(submaster.name) }
}

pub fn parse(file: Str) -> Show {
  claim if succeeds { not file.has(0) }
  claim if succeeds { has_legible_names(result) }
  claim if succeeds { has_own_names(result) }

  var reader = Reader {}
  for line in syntax.lines(file) { reader.read(line) }
  if reader.show.channels.is_empty() {
    fail syntax.Mistake {
      line: 1,
      message: "the show has no channels: expected 'channels NAME...'",
    }
  }

  reader.assign_curves()
  reader.assign_follows()
  reader.refuse_loops()
  reader.show
}

fn Reader.read(edit self, line: Line) {
  if line.text.cut('@') is (channels, some(setting)) {
    return @set_levels(line, channels, setting.trim())
  }

  if line.text.cut_text("->") is (requested, some(output)) {
    :curve(position) = @section else fail line.mistake("rows belong under a 'curve' line")
    return @tables[position].add_row(line, requested.trim(), output.trim())
  }

  words = line.words()
  match words {
    ["channels", _, ..] => @add_channels(line, words[1..])
    ["cue", name, ..] => @add_cue(line, name, words[2..])
    ["sub", name] => @add_submaster(line, name)
    ["curve", ..] => @add_curve(line, words[1..])
    else => fail line.mistake(
      "expected 'channels NAME...', 'cue NAME', 'sub NAME', 'curve', 'CHANNEL... @ LEVEL' or 'LEVEL -> LEVEL'"
    )
  }
}

// These need no quotes in CSV, and leave the hyphen free for ranges.
fn is_channel_name(name: Str) -> Bool {
  name.bytes.all(byte => byte.is_letter() or byte.is_digit() or byte is '_' | '.')
}

fn Reader.add_channels(edit self, line: Line, names: [Str]) {
  for name in names {
    if not is_channel_name(name) {
      fail line.mistake("'{name}' can't name a channel: use A to Z, a to z, digits, '_' and '.'")
    }

    if fixed_columns.has(name) {
      fail line.mistake("'{name}' can't name a channel: the sheet already has that column")
    }

    if @roster.names.has(name) { fail line.mistake("there's already a channel '{name}'") }
    @roster.add(name)
    @show.channels.push(Channel { name })
    @last_set_under.push(:no_heading)
  }

  @section = :no_heading
}

// The words after each keyword that a line has.
data Clauses { delay: Str? = none, fade: Str? = none, follow: (Str, Str)? = none }

// Returns none if a keyword is unknown, repeated or short of words.
fn Clauses.of(words: [Str]) -> Clauses? {
  var clauses = Clauses {}, rest = words
  while not rest.is_empty() {
    match rest {
      ["delay", time, ..] if clauses.delay is none => clauses.delay = time
      ["fade", time, ..] if clauses.fade is none => clauses.fade = time
      ["follow", time, next, ..] if clauses.follow is none => clauses.follow = (time, next)
      else => return none
    }

    rest = if rest[0] == "follow" { rest[3..] } else { rest[2..] }
  }

  clauses
}

// A time that the line leaves out comes from `others`.
fn Clauses.times(self, line: Line, others: Times) -> Times {
  Times {
    delay: if @delay is some(word) { line.split_seconds(word) } else { others.delay },
    fade: if @fade is some(word) { line.split_seconds(word) } else { others.fade },
  }
}

// A character that can't be seen would let two cues, or two submasters, seem to have one name.
fn check_name(line: Line, name: Str) {
  claim succeeds == is_legible(name)

  for char in name.char_list() {
    if syntax.is_invisible(char) or unicode.category(char) == :control {
      code = Int(char).hex(4).upper_ascii()
      fail line.mistake("a name can't have the invisible or control character U+{code}")
    }
  }
}

fn Reader.add_cue(edit self, line: Line, name: Str, words: [Str]) {
  check_name(line, name)
  if @cue_positions.has(name) { fail line.mistake("there's already a cue '{name}'") }
  clauses = Clauses.of(words) else fail line.mistake(
    "expected 'cue NAME [delay SECONDS] [fade SECONDS] [follow SECONDS NEXT]'"
  )

  cue = @show.cues.size
  @section = :cue(cue)
  @show.cues.push(Cue { name, times: clauses.times(line, Times {}) })
  @part_positions = Map()
  @cue_positions[name] = cue
  if clauses.follow is some((time, next)) {
    @follows.push(NamedFollow { line: line.number, cue, after: line.seconds(time), next })
  }
}

fn Reader.add_submaster(edit self, line: Line, name: Str) {
  check_name(line, name)
  if @submaster_names.has(name) { fail line.mistake("there's already a submaster '{name}'") }
  @section = :submaster(@show.submasters.size)
  @show.submasters.push(Submaster { name })
  @submaster_names.add(name)
}

// Returns the channels that the words name.
fn Reader.select(self, line: Line, words: [Str]) -> List<Size> {
  var selected = List<Size>()
  for word in words {
    channels = @roster.select(word) catch fault {
      fail line.mistake(match fault {
        :undeclared(name) => "no channel '{name}' is declared above"
        :backward => "the range '{word}' runs backward"
      })
    }

    selected.append(channels)
  }

  selected
}

// Returns the position of the latest cue's part that has these times, which may be a new one.
fn Reader.part_for(edit self, cue: Size, times: Times) -> Size {
  edit parts = @show.cues[cue].parts
  position = @part_positions.get_or_insert(times, parts.size)
  if position == parts.size { parts.push(Part { times }) }
  position
}

// Reads what comes after a line's '@'.
fn read_setting(line: Line, setting: Str) -> (Level, Clauses) {
  if setting.words().get(1) is not some("delay" | "fade" | "follow") {
    return (line.level(setting), Clauses {})
  }

  words = setting.words().list()
  clauses = Clauses.of(words[1..])
    else fail line.mistake("expected 'CHANNEL... @ LEVEL [delay SECONDS] [fade SECONDS]'")
  if clauses.follow is not none { fail line.mistake("'follow' belongs on a 'cue' line") }
  (line.level(words[0]), clauses)
}

fn Reader.set_levels(edit self, line: Line, channel_words: Str, setting: Str) {
  channels = @select(line, channel_words.words().list())
  if channels.is_empty() { fail line.mistake("expected a channel before '@'") }
  (level, clauses) = read_setting(line, setting)
  edit look = match @section {
    :cue(cue) => {
      part = @part_for(cue, clauses.times(line, @show.cues[cue].times))
      @show.cues[cue].parts[part].look
    }
    :submaster(_) if clauses != Clauses {} =>
      fail line.mistake("a submaster's level can't have a time")
    :submaster(submaster) => @show.submasters[submaster].look
    :no_heading | :curve(_) => fail line.mistake("levels belong under a 'cue' or a 'sub' line")
  }

  for channel in channels {
    if @last_set_under[channel] == @section {
      fail line.mistake("channel '{@show.channels[channel].name}' already has a level here")
    }

    @last_set_under[channel] = @section
    look[channel] = level
  }
}

// A curve that names no channels is for all those that have none of their own.
fn Reader.add_curve(edit self, line: Line, channel_words: [Str]) {
  position = @tables.size
  if channel_words.is_empty() {
    if @default_table is not none {
      fail line.mistake("there's already a curve for all channels")
    }

    @default_table = position
  }

  for channel in @select(line, channel_words) {
    if @own_tables.has(channel) {
      fail line.mistake("channel '{@show.channels[channel].name}' already has a curve")
    }

    @own_tables[channel] = position
  }

  @tables.push(Table { line: line.number })
  @section = :curve(position)
}

fn Table.add_row(edit self, line: Line, requested: Str, output: Str) {
  row = Row { requested: line.level(requested), output: line.level(output) }
  if @rows.last() is some(previous) and previous.requested >= row.requested {
    fail line.mistake("a curve's requested levels must rise from row to row")
  }

  @rows.push(row)
}

fn Table.curve(self) -> Curve {
  Curve.of(@rows) else fail syntax.Mistake {
    line: @line,
    message: "a curve's first row must be for 0, and its last for 100%",
  }
}

fn Reader.assign_curves(edit self) {
  curves = @tables.map(table => Frozen.of(table.curve()))
  for position, edit channel in @show.channels {
    if (@own_tables.get(position) else @default_table) is some(chosen) {
      channel.curve = curves[chosen]
    }
  }
}

fn Reader.assign_follows(edit self) {
  for follow in @follows {
    next = @cue_positions.get(follow.next) else fail syntax.Mistake {
      line: follow.line,
      message: "there's no cue '{follow.next}' to follow this one",
    }

    @show.cues[follow.cue].follow = Follow { after: follow.after, next }
  }
}

// A cue that only leads into a loop isn't the one to report.
fn Reader.refuse_loops(self) {
  links = Graph.of(@show.cues, (edit edges, cue) => {
    if cue.follow is some(follow) { edges.add(follow.next) }
  })

  components = links.strongly_connected_components()
  if @follows.first_where(follow => links.is_on_cycle(components, follow.cue)) is some(first) {
    fail syntax.Mistake {
      line: first.line,
      message: "the follow-ons from cue '{@show.cues[first.cue].name}' loop back to it",
    }
  }
}
