// Slow readers for the two files, written from README.md and NOTES.md. They share no code with the
// real ones, and only say which line is wrong.
import unicode
import ./curve { Curve, Row }
import ./level { Level }
import ./show { Channel, Cue, Event, Follow, Look, Part, Show, Submaster, Times }
import ./split { Split }
import ./timing { Millis }

pub data Refused { line: Int }

data Statement { line: Int, words: List<Text> }

fn is_unseen(char: Char) -> Bool { unicode.is_default_ignorable(char) or char.is_space() }

fn is_indentation(char: Char) -> Bool {
  is_unseen(char) and Int(char) is not 11 | 0x85 | 0x2028..=0x2029
}

// `@` and `->` are words of their own, with or without spaces around them.
fn statements(file: Str) -> List<Statement> {
  var found = List<Statement>(), line = 0
  for indented in file.split('\n') {
    line += 1
    var whole = ""
    for char in indented.chars {
      if not (whole.is_empty() and is_indentation(char)) { whole.push_char(char) }
    }

    if whole.trim().chars.any(char => Int(char) is 0 | 11..=13 | 0x85 | 0x2028..=0x2029) {
      fail Refused { line }
    }

    text = whole[..whole.find('#') else whole.size]
    spaced = text.replace("@", " @ ").replace("->", " -> ")
    if not text.is_blank() {
      first_with_hash = whole.words().first_where(word => word.has('#'))
      if first_with_hash is some(marked) {
        chars = marked.char_list()
        if chars[0] != '#' or (chars.size > 1 and not chars[1].is_space()) { fail Refused { line } }
      }

      found.push(Statement { line, words: spaced.words().map(word => "{word}") })
    }
  }

  found
}

fn Statement.insist(self, is_right: Bool) {
  if not is_right { fail Refused { line: @line } }
}

// Reads digit by digit, in units of the last decimal place that's allowed.
fn Statement.number(self, word: Str, places: Int, most: Int) -> Int {
  var value = 0, decimals: Int? = none
  for i, byte in word.bytes {
    if byte == '.' and decimals is none and 0 < i < word.size - 1 {
      decimals = 0
    } else {
      @insist('0' <= byte <= '9' and value <= most)
      value = value * 10 + Int(byte - '0')
      decimals = decimals.map(count => count + 1)
    }
  }

  @insist(not word.is_empty() and (decimals else 0) <= places and value <= most)
  value *= 10.pow(places - (decimals else 0))
  @insist(value <= most)
  value
}

fn Statement.time(self, word: Str) -> Millis { @number(word, 3, 10.pow(15)) }

fn Statement.split(self, word: Str) -> Split {
  halves = word.split('/').map(half => @time(half))
  @insist(halves.size <= 2)
  Split { up: halves[0], down: halves[halves.size - 1] }
}

fn Statement.level(self, word: Str) -> Level {
  if not word.ends_with("%") { return @number(word, 0, 65_535) }
  exact = F64(@number(word[..word.size - 1], 3, 100_000)) * 65_535.0 / 100_000.0
  exact.round().to_int() else panic("a level is finite")
}

fn Statement.position(self, name: Str, names: [Text]) -> Size {
  names.find_where(known => known == name) else fail Refused { line: @line }
}

fn is_number(name: Str) -> Bool { name.bytes.all(byte => '0' <= byte <= '9') }

// Numbers of one width compare as their text does.
fn is_at_most(a: Str, b: Str) -> Bool { a.pad_start(b.size, '0') <= b.pad_start(a.size, '0') }

fn Statement.channels(self, words: [Text], declared: [Text]) -> List<Size> {
  var found = List<Size>()
  for word in words {
    names = word.split('-').list()
    ends = names.map(name => @position(name, declared))
    by_value = names.size == 2 and names.all(name => is_number(name))
    @insist(
      ends.size <= 2 and if by_value { is_at_most(names[0], names[1]) } else { ends.is_sorted() }
    )
    for channel, name in declared {
      is_inside = if by_value {
        is_number(name) and is_at_most(names[0], name) and is_at_most(name, names[1])
      } else {
        ends[0] <= channel <= ends[ends.size - 1]
      }

      if not is_inside { continue }
      @insist(not found.has(channel))
      found.push(channel)
    }
  }

  found
}

// Returns `times`, with those that the words give in their place.
fn Statement.times(self, words: [Text], take times: Times) -> Times {
  keywords = words.chunks(2).map(pair => pair[0]).join(" ")
  @insist(words.size % 2 == 0 and keywords is "" | "delay" | "fade" | "delay fade" | "fade delay")
  for pair in words.chunks(2) {
    if pair[0] == "delay" { times.delay = @split(pair[1]) } else { times.fade = @split(pair[1]) }
  }

  times
}

fn Statement.set_levels(self, edit look: Look, channels: [Size], level: Str) {
  for channel in channels {
    @insist(not look.has(channel))
    look[channel] = @level(level)
  }
}

// A follow-on's time and next cue, as they were cut from a cue's heading.
data PlainFollow { heading: Statement, cue: Size, after: Millis, next: Text }

// Returns a cue's heading without its follow-on, and the follow-on.
fn Statement.cut_follow(self, cue: Size) -> (Statement, PlainFollow?) {
  for i in 2..@words.size - 2 by 2 {
    if @words[i] == "follow" {
      follow = PlainFollow { heading: self, cue, after: @time(@words[i + 1]), next: @words[i + 2] }
      return (Statement { line: @line, words: @words[..i] + @words[i + 3..] }, follow)
    }
  }

  (self, none)
}

fn link(edit cues: List<Cue>, follows: [PlainFollow]) {
  for follow in follows {
    next = follow.heading.position(follow.next, cues.map(cue => cue.name))
    cues[follow.cue].follow = Follow { after: follow.after, next }
  }

  for follow in follows {
    var reached = follow.cue
    for _ in cues {
      reached = cues[reached].follow?.next else break
      follow.heading.insist(reached != follow.cue)
    }
  }
}

const name_bytes = ascii_set("abcdefghijklmnopqrstuvwxyzABCDEFGHIJKLMNOPQRSTUVWXYZ0123456789_.")

data PlainCurve { heading: Statement, channels: List<Size>, rows: List<Row> = [] }

pub fn read_show(file: Str) -> Show {
  var show = Show {}, declared = List<Text>(), curves = List<PlainCurve>(), heading = ""
  var follows = List<PlainFollow>()
  for said in statements(file) {
    (words, size) = (said.words, said.words.size)
    if words.find("@") is some(at) {
      said.insist(0 < at < size - 1 and heading is "cue" | "sub")
      channels = said.channels(words[..at], declared)
      if heading == "cue" {
        edit cue = show.cues[show.cues.size - 1]
        said.insist(not cue.parts.any(part => channels.any(channel => part.look.has(channel))))
        times = said.times(words[at + 2..], cue.times)
        if cue.parts.all(part => part.times != times) { cue.parts.push(Part { times }) }
        for edit part in cue.parts {
          if part.times == times { said.set_levels(edit part.look, channels, words[at + 1]) }
        }
      } else {
        said.insist(at == size - 2)
        said.set_levels(
          edit show.submasters[show.submasters.size - 1].look,
          channels,
          words[at + 1],
        )
      }
    } else if words.has("->") {
      said.insist(size == 3 and words[1] == "->" and heading == "curve")
      row = Row { requested: said.level(words[0]), output: said.level(words[2]) }
      said.insist(curves[curves.size - 1].rows.all(above => above.requested < row.requested))
      curves[curves.size - 1].rows.push(row)
    } else {
      heading = words[0]
      if heading is "cue" | "sub" and size > 1 {
        said.insist(
          not words[1].chars.any(char => is_unseen(char) or Int(char) is 0..=31 | 127..=159)
        )
      }

      match heading {
        "channels" if size > 1 => for name in words[1..] {
          said.insist(name.bytes.all(byte => name_bytes.has(byte)) and not declared.has(name))
          declared.push(name)
        }
        "cue" if size > 1 => {
          (timed, follow) = said.cut_follow(show.cues.size)
          if follow is some(found) { follows.push(found) }
          said.insist(show.cues.all(cue => cue.name != words[1]))
          show.cues.push(Cue { name: words[1], times: said.times(timed.words[2..], Times {}) })
        }
        "sub" if size == 2 => {
          said.insist(show.submasters.all(submaster => submaster.name != words[1]))
          show.submasters.push(Submaster { name: words[1] })
        }
        "curve" => {
          channels = said.channels(words[1..], declared)
          said.insist(
            curves.all(
              other => other.channels != channels
                and not other.channels.any(channel => channels.has(channel))
            )
          )
          curves.push(PlainCurve { heading: said, channels })
        }
        else => said.insist(false)
      }
    }
  }

  if declared.is_empty() { fail Refused { line: 1 } }
  for table in curves {
    table.heading.insist(
      table.rows.first()?.requested == 0 and table.rows.last()?.requested == 65_535
    )
  }

  link(edit show.cues, follows)
  show.channels = List.filled_by(declared.size, i => with_curve(declared[i], i, curves))
  show
}

fn with_curve(name: Str, channel: Size, curves: [PlainCurve]) -> Channel {
  own = curves.first_where(table => table.channels.has(channel))
  chosen = (own else curves.first_where(table => table.channels.is_empty()))
    else return Channel { name }
  Channel { name, curve: Frozen.of(Curve.of(chosen.rows) else panic("its rows were checked")) }
}

fn Statement.firings(self, at: Int, cue: Size, show: Show) -> List<Event> {
  @insist(at <= 10.pow(15))
  first: List<Event> = [Event { at, action: :go(cue) }]
  follow = show.cues[cue].follow else return first
  first + @firings(at + follow.after, follow.next, show)
}

pub fn read_timeline(file: Str, show: Show) -> List<Event> {
  (cues, submasters) = (show.cues.map(cue => cue.name), show.submasters.map(sub => sub.name))
  statements(file).flat_map(said => {
    words = said.words
    at = said.time(words[0])
    if words.size == 3 and words[1] == "go" {
      return said.firings(at, said.position(words[2], cues), show)
    }

    said.insist(words.size == 5 or (words.size == 7 and words[5] == "fade"))
    said.insist(words[1] == "sub" and words[3] == "@")
    fade = if words.size == 7 { said.time(words[6]) } else { 0 }
    [Event { at, action: :slide(said.position(words[2], submasters), said.level(words[4]), fade) }]
  })
}
