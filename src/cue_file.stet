// Reads a cue file. README.md describes the format.
import ./clauses { Clauses, read_setting }
import ./columns { fixed_columns, has_own_names }
import ./curve_reader { CurveReader }
import ./follow_links { NamedFollow }
import ./names { check_name, has_legible_names, has_names_indexed }
import ./roster { Roster }
import ./show { Channel, Cue, Part, Show, Submaster, Times }
import ./syntax { Line }

// The heading that the lines being read belong to.
type Section = no_heading | cue(Size) | submaster(Size) | curve

type Reader {
  show: Show = Show {},
  section: Section = :no_heading,
  roster: Roster = Roster.new(),
  last_set_under: List<Section> = [],        // By channel.
  part_positions: Map<Times, Size> = Map(),  // In the latest cue.
  follows: List<NamedFollow> = [],
  curves: CurveReader = CurveReader.new(),
}
  // Each channel has a name of its own, which isn't a fixed column's.
  claim @roster.names.keys() == @show.channels.map(channel => channel.name)
  claim every channel in @show.channels { not fixed_columns.has(channel.name) }

  // No cue or submaster has a character in its name that can't be seen.
  claim has_legible_names(@show)

  // Follow-ons and the timeline rely on this to find the right cue or submaster.
  claim has_names_indexed(@show)

pub fn parse(file: Str) -> Show {
  claim if succeeds { not file.has(0) }
  claim if succeeds { has_legible_names(result) }
  claim if succeeds { has_own_names(result) }
  claim if succeeds { has_names_indexed(result) }

  var reader = Reader {}
  for line in syntax.lines(file) { reader.read(line) }
  if reader.show.channels.is_empty() {
    fail syntax.Mistake {
      line: 1,
      message: "the show has no channels: expected 'channels NAME...'",
    }
  }

  reader.curves.assign(edit reader.show.channels)
  follow_links.assign(reader.follows, edit reader.show.cues, reader.show.cue_names)
  reader.show
}

fn Reader.read(edit self, line: Line) {
  if line.text.cut('@') is (channels, some(setting)) {
    return @set_levels(line, channels, setting.trim())
  }

  if line.text.cut_text("->") is (requested, some(output)) {
    if @section != :curve { fail line.mistake("rows belong under a 'curve' line") }
    return @curves.add_row(line, requested.trim(), output.trim())
  }

  words = line.words()
  match words {
    ["channels", _, ..] => @add_channels(line, words[1..])
    ["cue", name, ..] => @add_cue(line, name, words[2..])
    ["sub", name] => @add_submaster(line, name)
    ["curve", ..] => @add_curve(line, words[1..])
    else => fail line.mistake(
      "expected 'channels NAME...', 'cue NAME', 'sub NAME', 'curve', 'CHANNEL... @ LEVEL' or 'LEVEL -> LEVEL'"
    )
  }
}

// These need no quotes in CSV, and leave the hyphen free for ranges.
fn is_channel_name(name: Str) -> Bool {
  name.bytes.all(byte => byte.is_letter() or byte.is_digit() or byte is '_' | '.')
}

fn Reader.add_channels(edit self, line: Line, names: [Str]) {
  for name in names {
    if not is_channel_name(name) {
      fail line.mistake("'{name}' can't name a channel: use A to Z, a to z, digits, '_' and '.'")
    }

    if fixed_columns.has(name) {
      fail line.mistake("'{name}' can't name a channel: the sheet already has that column")
    }

    if @roster.names.has(name) { fail line.mistake("there's already a channel '{name}'") }
    @roster.add(name)
    @show.channels.push(Channel { name })
    @last_set_under.push(:no_heading)
  }

  @section = :no_heading
}

fn Reader.add_cue(edit self, line: Line, name: Str, words: [Str]) {
  check_name(line, name)
  if @show.cue_names.has(name) { fail line.mistake("there's already a cue '{name}'") }
  clauses = Clauses.of(words) else fail line.mistake(
    "expected 'cue NAME [delay SECONDS] [fade SECONDS] [follow SECONDS NEXT]'"
  )

  cue = @show.cues.size
  @section = :cue(cue)
  @show.cues.push(Cue { name, times: clauses.times(line, Times {}) })
  @part_positions = Map()
  @show.cue_names.add(name)
  if clauses.follow is some((time, next)) {
    @follows.push(NamedFollow { line: line.number, cue, after: line.seconds(time), next })
  }
}

fn Reader.add_submaster(edit self, line: Line, name: Str) {
  check_name(line, name)
  if @show.submaster_names.has(name) { fail line.mistake("there's already a submaster '{name}'") }
  @section = :submaster(@show.submasters.size)
  @show.submasters.push(Submaster { name })
  @show.submaster_names.add(name)
}

fn Reader.add_curve(edit self, line: Line, channel_words: [Str]) {
  @curves.add_curve(line, @select(line, channel_words), @show)
  @section = :curve
}

// Returns the channels that the words name.
fn Reader.select(self, line: Line, words: [Str]) -> List<Size> {
  var selected = List<Size>()
  for word in words {
    channels = @roster.select(word) catch fault {
      fail line.mistake(match fault {
        :undeclared(name) => "no channel '{name}' is declared above"
        :backward => "the range '{word}' runs backward"
      })
    }

    selected.append(channels)
  }

  selected
}

// Returns the position of the latest cue's part that has these times, which may be a new one.
fn Reader.part_for(edit self, cue: Size, times: Times) -> Size {
  edit parts = @show.cues[cue].parts
  position = @part_positions.get_or_insert(times, parts.size)
  if position == parts.size { parts.push(Part { times }) }
  position
}

fn Reader.set_levels(edit self, line: Line, channel_words: Str, setting: Str) {
  channels = @select(line, channel_words.words().list())
  if channels.is_empty() { fail line.mistake("expected a channel before '@'") }
  (level, clauses) = read_setting(line, setting)
  edit look = match @section {
    :cue(cue) => {
      part = @part_for(cue, clauses.times(line, @show.cues[cue].times))
      @show.cues[cue].parts[part].look
    }
    :submaster(_) if clauses != Clauses {} =>
      fail line.mistake("a submaster's level can't have a time")
    :submaster(submaster) => @show.submasters[submaster].look
    :no_heading | :curve => fail line.mistake("levels belong under a 'cue' or a 'sub' line")
  }

  for channel in channels {
    if @last_set_under[channel] == @section {
      fail line.mistake("channel '{@show.channels[channel].name}' already has a level here")
    }

    @last_set_under[channel] = @section
    look[channel] = level
  }
}
