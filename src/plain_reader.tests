// Slow readers for the two files, written from README.md and NOTES.md. They share no code with the
// real ones, and only say which line is wrong.
import unicode
import ./curve { Curve, Row }
import ./level { Level }
import ./show { Channel, Cue, Event, Follow, Look, Part, Show, Submaster, Times }
import ./split { Split }
import ./timing { Millis }

pub data Refused { line: Int }

data Statement { line: Int, words: List<Text> }

fn is_unseen(char: Char) -> Bool { unicode.is_default_ignorable(char) or char.is_space() }

fn is_control(char: Char) -> Bool { Int(char) is 0..=31 | 127..=159 }

const zero_byte = "\u{0}"

// The line breaks other than LF. Each is a mistake in the middle of a line.
table Break           | char: Char | may_indent: Bool {
  vertical_tab        | '\u{b}'    | false
  form_feed           | '\u{c}'    | true
  carriage_return     | '\r'       | true
  next_line           | '\u{85}'   | false
  line_separator      | '\u{2028}' | false
  paragraph_separator | '\u{2029}' | false
}

fn line_break(char: Char) -> Break? { Break.all.first_where(kind => kind.char == char) }

fn is_indentation(char: Char) -> Bool { line_break(char)?.may_indent else is_unseen(char) }

fn without_indentation(line: Str) -> Text {
  var rest = ""
  for char in line.chars {
    if not (rest.is_empty() and is_indentation(char)) { rest.push_char(char) }
  }

  rest
}

// Whether the line's first `#` is joined to a word.
fn has_joined_hash(line: Str) -> Bool {
  marked = line.words().first_where(word => word.has('#')) else return false
  chars = marked.char_list()
  chars[0] != '#' or (chars.size > 1 and not chars[1].is_space())
}

// `@` and `->` are words of their own, with or without spaces around them.
fn statements(file: Str) -> List<Statement> {
  var found = List<Statement>(), line = 0
  for indented in file.split('\n') {
    line += 1
    whole = without_indentation(indented)
    if whole.contains(zero_byte) { fail Refused { line } }
    if whole.trim().chars.any(char => line_break(char) is not none) { fail Refused { line } }

    text = whole[..whole.find('#') else whole.size]
    if text.is_blank() { continue }
    if has_joined_hash(whole) { fail Refused { line } }

    spaced = text.replace("@", " @ ").replace("->", " -> ")
    found.push(Statement { line, words: spaced.words().map(word => "{word}") })
  }

  found
}

fn Statement.insist(self, is_right: Bool) {
  if not is_right { fail Refused { line: @line } }
}

// Reads digit by digit, in units of the last decimal place that's allowed.
fn Statement.number(self, word: Str, places: Int, most: Int) -> Int {
  var value = 0, decimals: Int? = none
  for i, byte in word.bytes {
    if byte == '.' and decimals is none and 0 < i < word.size - 1 {
      decimals = 0
    } else {
      @insist('0' <= byte <= '9' and value <= most)
      value = value * 10 + Int(byte - '0')
      decimals = decimals.map(count => count + 1)
    }
  }

  @insist(not word.is_empty() and (decimals else 0) <= places and value <= most)
  value *= 10.pow(places - (decimals else 0))
  @insist(value <= most)
  value
}

fn Statement.time(self, word: Str) -> Millis { @number(word, 3, 10.pow(15)) }

fn Statement.split(self, word: Str) -> Split {
  halves = word.split('/').map(half => @time(half))
  @insist(halves.size <= 2)
  Split { up: halves[0], down: halves[halves.size - 1] }
}

fn Statement.level(self, word: Str) -> Level {
  if not word.ends_with("%") { return @number(word, 0, 65_535) }
  exact = F64(@number(word[..word.size - 1], 3, 100_000)) * 65_535.0 / 100_000.0
  exact.round().to_int() else panic("a level is finite")
}

fn Statement.position(self, name: Str, names: [Text]) -> Size {
  names.find_where(known => known == name) else fail Refused { line: @line }
}

fn is_number(name: Str) -> Bool { name.bytes.all(byte => '0' <= byte <= '9') }

// Numbers of one width compare as their text does.
fn is_at_most(a: Str, b: Str) -> Bool { a.pad_start(b.size, '0') <= b.pad_start(a.size, '0') }

fn Statement.channels(self, words: [Text], declared: [Text]) -> List<Size> {
  var found = List<Size>()
  for word in words {
    names = word.split('-').list()
    ends = names.map(name => @position(name, declared))
    by_value = names.size == 2 and names.all(name => is_number(name))
    @insist(
      ends.size <= 2 and if by_value { is_at_most(names[0], names[1]) } else { ends.is_sorted() }
    )
    for channel, name in declared {
      is_inside = if by_value {
        is_number(name) and is_at_most(names[0], name) and is_at_most(name, names[1])
      } else {
        ends[0] <= channel <= ends[ends.size - 1]
      }

      if not is_inside { continue }
      @insist(not found.has(channel))
      found.push(channel)
    }
  }

  found
}

// Returns `times`, with those that the words give in their place.
fn Statement.times(self, words: [Text], take times: Times) -> Times {
  keywords = words.chunks(2).map(pair => pair[0]).join(" ")
  @insist(words.size % 2 == 0 and keywords is "" | "delay" | "fade" | "delay fade" | "fade delay")
  for pair in words.chunks(2) {
    if pair[0] == "delay" { times.delay = @split(pair[1]) } else { times.fade = @split(pair[1]) }
  }

  times
}

fn Statement.set_levels(self, edit look: Look, channels: [Size], level: Level) {
  for channel in channels {
    @insist(not look.has(channel))
    look[channel] = level
  }
}

// Channels with the same times share a part.
fn Statement.set_cue_levels(
  self,
  edit parts: List<Part>,
  channels: [Size],
  level: Level,
  times: Times,
) {
  @insist(not parts.any(part => channels.any(channel => part.look.has(channel))))
  if parts.all(part => part.times != times) { parts.push(Part { times }) }
  for edit part in parts {
    if part.times == times { @set_levels(edit part.look, channels, level) }
  }
}

// A follow-on's time and next cue, as they were cut from a cue's heading.
data PlainFollow { heading: Statement, cue: Size, after: Millis, next: Text }

// Returns a cue's heading without its follow-on, and the follow-on.
fn Statement.cut_follow(self, cue: Size) -> (Statement, PlainFollow?) {
  for i in 2..@words.size - 2 by 2 {
    if @words[i] == "follow" {
      follow = PlainFollow { heading: self, cue, after: @time(@words[i + 1]), next: @words[i + 2] }
      return (Statement { line: @line, words: @words[..i] + @words[i + 3..] }, follow)
    }
  }

  (self, none)
}

fn link(edit cues: List<Cue>, follows: [PlainFollow]) {
  for follow in follows {
    next = follow.heading.position(follow.next, cues.map(cue => cue.name))
    cues[follow.cue].follow = Follow { after: follow.after, next }
  }

  for follow in follows {
    var reached = follow.cue
    for _ in cues {
      reached = cues[reached].follow?.next else break
      follow.heading.insist(reached != follow.cue)
    }
  }
}

const name_bytes = ascii_set("abcdefghijklmnopqrstuvwxyzABCDEFGHIJKLMNOPQRSTUVWXYZ0123456789_.")

data PlainCurve { heading: Statement, channels: List<Size>, rows: List<Row> = [] }

// What the lines so far have said.
data Draft {
  heading: Text = "",  // The latest heading's keyword.
  declared: List<Text> = [],
  cues: List<Cue> = [],
  follows: List<PlainFollow> = [],
  submasters: List<Submaster> = [],
  curves: List<PlainCurve> = [],
}

pub fn read_show(file: Str) -> Show {
  var draft = Draft {}
  for said in statements(file) {
    if said.words.find("@") is some(at) {
      draft.read_levels(said, at)
    } else if said.words.has("->") {
      draft.read_row(said)
    } else {
      draft.read_heading(said)
    }
  }

  draft.finish()
}

fn Draft.read_heading(edit self, said: Statement) {
  @heading = said.words[0]
  match said.words[0] {
    "channels" => @read_channels(said)
    "cue" => @read_cue(said)
    "sub" => @read_submaster(said)
    "curve" => @read_curve(said)
    else => said.insist(false)
  }
}

// channels NAME...
fn Draft.read_channels(edit self, said: Statement) {
  said.insist(said.words.size > 1)
  for name in said.words[1..] {
    said.insist(name.bytes.all(byte => name_bytes.has(byte)))
    said.insist(name is not "frame" | "seconds")
    said.insist(not @declared.has(name))
    @declared.push(name)
  }
}

// The NAME in a cue's or a submaster's heading.
fn Statement.name(self) -> Text {
  @insist(@words.size > 1)
  @insist(not @words[1].chars.any(char => is_unseen(char) or is_control(char)))
  @words[1]
}

// cue NAME [delay SECONDS] [fade SECONDS] [follow SECONDS NEXT]
fn Draft.read_cue(edit self, said: Statement) {
  name = said.name()
  said.insist(@cues.all(cue => cue.name != name))
  (timed, follow) = said.cut_follow(@cues.size)
  if follow is some(found) { @follows.push(found) }
  @cues.push(Cue { name, times: said.times(timed.words[2..], Times {}) })
}

// sub NAME
fn Draft.read_submaster(edit self, said: Statement) {
  said.insist(said.words.size == 2)
  name = said.name()
  said.insist(@submasters.all(submaster => submaster.name != name))
  @submasters.push(Submaster { name })
}

// curve CHANNEL...
fn Draft.read_curve(edit self, said: Statement) {
  channels = said.channels(said.words[1..], @declared)
  for other in @curves {
    said.insist(not (channels.is_empty() and other.channels.is_empty()))
    said.insist(not other.channels.any(channel => channels.has(channel)))
  }

  @curves.push(PlainCurve { heading: said, channels })
}

// REQUESTED -> OUTPUT
fn Draft.read_row(edit self, said: Statement) {
  said.insist(@heading == "curve" and said.words.size == 3 and said.words[1] == "->")
  row = Row { requested: said.level(said.words[0]), output: said.level(said.words[2]) }
  edit rows = @curves[@curves.size - 1].rows
  said.insist(rows.all(above => above.requested < row.requested))
  rows.push(row)
}

// CHANNEL... @ LEVEL, which may have times after it under a cue. The `@` is word number `at`.
fn Draft.read_levels(edit self, said: Statement, at: Size) {
  said.insist(0 < at < said.words.size - 1)
  channels = said.channels(said.words[..at], @declared)
  (level, time_words) = (said.level(said.words[at + 1]), said.words[at + 2..])
  if @heading == "cue" {
    edit cue = @cues[@cues.size - 1]
    said.set_cue_levels(edit cue.parts, channels, level, said.times(time_words, cue.times))
  } else {
    said.insist(@heading == "sub" and time_words.is_empty())
    said.set_levels(edit @submasters[@submasters.size - 1].look, channels, level)
  }
}

// Checks what has to wait for the end of the file.
fn Draft.finish(take self) -> Show {
  if @declared.is_empty() { fail Refused { line: 1 } }
  for table in @curves {
    table.heading.insist(table.rows.first()?.requested == 0)
    table.heading.insist(table.rows.last()?.requested == 65_535)
  }

  link(edit @cues, @follows)
  Show {
    channels: List.filled_by(@declared.size, i => with_curve(@declared[i], i, @curves)),
    cues: @cues,
    submasters: @submasters,
    cue_names: Set.of(@cues.map(cue => cue.name)),
    submaster_names: Set.of(@submasters.map(submaster => submaster.name)),
  }
}

fn with_curve(name: Str, channel: Size, curves: [PlainCurve]) -> Channel {
  own = curves.first_where(table => table.channels.has(channel))
  chosen = (own else curves.first_where(table => table.channels.is_empty()))
    else return Channel { name }
  Channel { name, curve: Frozen.of(Curve.of(chosen.rows) else panic("its rows were checked")) }
}

fn Statement.firings(self, at: Int, cue: Size, show: Show) -> List<Event> {
  @insist(at <= 10.pow(15))
  first: List<Event> = [Event { at, action: :go(cue) }]
  follow = show.cues[cue].follow else return first
  first + @firings(at + follow.after, follow.next, show)
}

pub fn read_timeline(file: Str, show: Show) -> List<Event> {
  (cues, submasters) = (show.cues.map(cue => cue.name), show.submasters.map(sub => sub.name))
  statements(file).flat_map(said => {
    words = said.words
    at = said.time(words[0])
    if words.size == 3 and words[1] == "go" {
      return said.firings(at, said.position(words[2], cues), show)
    }

    said.insist(words.size == 5 or (words.size == 7 and words[5] == "fade"))
    said.insist(words[1] == "sub" and words[3] == "@")
    fade = if words.size == 7 { said.time(words[6]) } else { 0 }
    [Event { at, action: :slide(said.position(words[2], submasters), said.level(words[4]), fade) }]
  })
}
