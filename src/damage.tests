// Damages a good pair of files in many ways. Each result has to be refused at the line where the
// plain readers refuse it, or else be read just as they read it.
import unicode
import ./cue_file
import ./plain_reader
import ./sheet
import ./show { Cue, Event, Show, Submaster, Times }
import ./split { Split }
import ./timeline_file
import ./timing { max_millis }

const good_cues = """
  # A show with every part of the format.
  channels 1 2 3
  channels cyc a.b_c
  cue 1 delay 0.25 follow 0 out fade 12/6 # slow
    1-3 a.b_c @ 6553
    cyc@12.5% fade 0/1.5 delay 3
  cue 11 fade 1000000000000 delay 2/0 follow 999999999989.875 1
    2 @ 65535

  cue out
  sub 1
    3-cyc @ 100%
  sub 11
  curve 2-3 cyc
    0 -> 7
    50%->25%
    100% -> 0
  curve
    0% -> 0
    65535 -> 100%
  """

const good_timeline = """
  # Act one.
  0 go 1 # on the knock
  10.125 go 11

  2 sub 1 @ 50%
  1.5 sub 11@6553 fade 0.5
  1000000000000 go out
  """

// What may be put into a file.
const marks = " \t\n\r#@->.,/%+016eé\u{0}\u{b}\u{c}\u{85}\u{a0}\u{2028}\u{feff}"

const phrases =
  "\r\n|->|65536|99999999999999999999|channels|cue|sub|curve|delay|fade|follow|go|cyc| fade 1| 2"

const scraps: List<Text> = pieces(marks, :character) + phrases.split('|').map(phrase => "{phrase}")

type Unit = character | word | line
type Slip = drop | repeat | swap_with_next | cut_off | insert(Size) | replace(Size)

data Damage { unit: Unit, at: u16, slip: Slip }
type Damages = List<Damage> where it.size <= 4

// Cuts a text into pieces that join up again. Words and the gaps between them are all pieces.
fn pieces(text: Str, unit: Unit) -> List<Text> {
  var found = List<Text>(), previous = '\n'
  for char in text.chars {
    begins = match unit {
      :character => true
      :word => found.is_empty() or char.is_space() != previous.is_space()
      :line => previous == '\n'
    }

    if begins { found.push("") }
    found[found.size - 1].push_char(char)
    previous = char
  }

  found
}

fn slipped(take parts: List<Text>, at: Size, slip: Slip) -> Text {
  match slip {
    :drop => parts[at] = ""
    :repeat => parts[at] = parts[at].repeat(2)
    :swap_with_next => parts.swap(at, (at + 1) % parts.size)
    :cut_off => parts.truncate(at)
    :insert(scrap) => parts.insert(at, scraps[scrap % scraps.size])
    :replace(scrap) => parts[at] = scraps[scrap % scraps.size]
  }

  parts.join("")
}

fn damaged(file: Str, damages: [Damage]) -> Text {
  var text: Text = file
  for damage in damages {
    parts = pieces(text, damage.unit)
    if not parts.is_empty() {
      text = slipped(parts, Int(damage.at) % parts.size, damage.slip)
    }
  }

  text
}

fn with_one_slip(file: Str, unit: Unit) -> List<Text> {
  var slips: List<Slip> = [:drop, :repeat, :swap_with_next, :cut_off], files = List<Text>()
  for scrap in 0..scraps.size { slips.extend([Slip.insert(scrap), :replace(scrap)]) }
  parts = pieces(file, unit)
  for at in 0..parts.size {
    for slip in slips { files.push(slipped(parts, at, slip)) }
  }

  files
}

type Reading = wrong_cues(line: Int) | wrong_timeline(line: Int) | read(Show, List<Event>)

fn real_reading(cues: Str, timeline: Str) -> Reading {
  parsed = cue_file.parse(cues) catch e { return :wrong_cues(e.line) }
  :read(parsed, timeline_file.parse(timeline, parsed) catch e { return :wrong_timeline(e.line) })
}

fn plain_reading(cues: Str, timeline: Str) -> Reading {
  parsed = plain_reader.read_show(cues) catch e { return :wrong_cues(e.line) }
  :read(parsed, plain_reader.read_timeline(timeline, parsed) catch e {
    return :wrong_timeline(e.line)
  })
}

// Returns whether the files were accepted. Those that are have to play to the latest time, too.
fn check(cues: Str, timeline: Str) -> Bool {
  reading = real_reading(cues, timeline)
  expect (cues, timeline, reading) == (cues, timeline, plain_reading(cues, timeline))
  :read(parsed, events) = reading else return false
  var lines = 0
  sheet.write(
    parsed,
    events,
    sheet.Frames { rate: 1000, from: max_millis, to: max_millis },
    sheet.all_channels(parsed),
    _ => lines += 1,
  )
  expect lines == 2
  true
}

test "the undamaged files are accepted" {
  expect check(good_cues, good_timeline)
  expect check(good_cues.replace("\n", "\r\n"), good_timeline.replace("\n", "\r\n"))
}

test "a cue file with one slip is refused at its line, or read as written" {
  set_time_limit(120s)
  files = with_one_slip(good_cues, each(Unit.all))
  accepted = files.count(cues => check(cues, good_timeline))
  expect 0 < accepted < files.size
}

test "a timeline with one slip is refused at its line, or read as written" {
  set_time_limit(120s)
  files = with_one_slip(good_timeline, each(Unit.all))
  accepted = files.count(timeline => check(good_cues, timeline))
  expect 0 < accepted < files.size
}

test "files with several slips are refused at their line, or read as written" (
  in_cues: Damages,
  in_timeline: Damages,
) {
  (cues, timeline) = (damaged(good_cues, in_cues), damaged(good_timeline, in_timeline))
  _ = check(cues, timeline)
  _ = check(good_cues, timeline)
}

// The tests from here on don't rely on the plain readers, which could share a belief with the real
// ones.

test "a name is kept whole, with the times that follow it, or else it's refused" {
  mark = Char(u8(each(33..127)))
  name = each("{mark}a", "a{mark}", "a{mark}1")
  cues = "channels c\ncue {name} delay 1 fade 3\nsub {name}"
  match real_reading(cues, "0 go {name}") {
    :read(parsed, events) => {
      expect parsed.cues
        == [Cue { name, times: Times { delay: Split.both(1000), fade: Split.both(3000) } }]
      expect parsed.submasters == [Submaster { name }]
      expect events == [Event { at: 0, action: :go(0) }]
    }
    :wrong_cues(line) => expect line == 2 and mark is '#' | '@'
    :wrong_timeline(_) => panic("the timeline can't name a cue that the cue file has")
  }
}

// Returns the file once for each word outside its comments, with `extra` joined to that word's end.
fn with_longer_word(file: Str, extra: Str) -> List<Text> {
  parts = pieces(file, :word)
  var files = List<Text>(), in_comment = false
  for at, part in parts {
    in_comment = part.starts_with("#") or (in_comment and not part.has('\n'))
    if not in_comment and not part.is_blank() {
      files.push(parts[..=at].join("") + extra + parts[at + 1..].join(""))
    }
  }

  files
}

test "nothing that's joined to a word is ignored, and nor is a word that follows it" {
  extra = each("", " ") + "{Char(u8(each(33..127)))}1"
  meant = real_reading(good_cues, good_timeline)
  for cues in with_longer_word(good_cues, extra) {
    expect real_reading(cues, good_timeline) != meant
  }

  for timeline in with_longer_word(good_timeline, extra) {
    expect real_reading(good_cues, timeline) != meant
  }
}

// All of Unicode's white space that doesn't just move along the line.
fn line_breaks() -> List<Text> {
  var found = List<Text>()
  for code in 0..=0x10ffff {
    char = Char.of(u32(code)) else continue
    if char.is_space() and char != '\t' and unicode.category(char) != :space_separator {
      found.push("{char}")
    }
  }

  found
}

test "whatever a line ends with, the next one isn't lost in its comment" {
  ending = each(line_breaks() + ["\r\n", "\n\r", "\r\r\n"])
  cues = "channels a\ncue up # slowly{ending}a @ 5"
  timeline = "# Act one.{ending}0 go up"
  (plain_cues, plain_timeline) = ("channels a\ncue up\na @ 5", "0 go up")
  meant = real_reading(plain_cues, plain_timeline)
  ends_line = ending.has('\n')
  expect real_reading(cues, plain_timeline) == if ends_line { meant } else { :wrong_cues(2) }
  expect real_reading(plain_cues, timeline) == if ends_line { meant } else { :wrong_timeline(1) }
}

test "a zero byte is refused at its line, wherever it is and whatever follows it" {
  file = each(good_cues, good_timeline)
  for at in 0..=file.size {
    line = 1 + file[..at].count("\n")
    for rest in [file[at..], "", "\u{0}\u{0}\u{0}\n\u{0}"] {
      zeroed = "{file[..at]}\u{0}{rest}"
      if file == good_cues {
        expect real_reading(zeroed, good_timeline) == :wrong_cues(line)
      } else {
        expect real_reading(good_cues, zeroed) == :wrong_timeline(line)
      }
    }
  }
}

// Every character that has one of these Unicode properties.
fn chars_with(properties: [Str]) -> List<Char> {
  var found = List<Char>()
  for property in properties {
    ranges = unicode.property_ranges(property) else panic("Unicode has this property")
    for ends in ranges.chunks(2) {
      for code in ends[0]..=ends[1] {
        found.push(Char.of(u32(code)) else panic("none is a surrogate"))
      }
    }
  }

  found
}

test "a name is refused for any invisible or control character, with the first one's code" {
  heading = each("cue", "sub")
  (before, after) = each(("", "a"), ("a", ""), ("א", "b\u{2060}"))
  breaks = line_breaks()
  for char in chars_with(["White_Space", "Default_Ignorable_Code_Point", "Cc"]) {
    if char is ' ' | '\t' or breaks.has("{char}") { continue }  // These end the name or its line.
    cues = "channels c\n{heading} {before}{char}{after}\nc @ 5"
    code = "U+{Int(char).hex(4).upper_ascii()}"
    _ = cue_file.parse(cues) catch e {
      expect e.line == 2 and e.message.contains(code)
      continue
    }

    panic("a name with {code} was accepted")
  }
}

test "a name may be in any alphabet" {
  name = each("свет", "φως", "אוֹר", "نُور", "रोशनी", "แสง", "光", "빛", "ánh", "🌙")
  cues = "channels c\ncue {name}\nsub {name}"
  expect real_reading(cues, "0 go {name}\n0 sub {name} @ 5") is :read(_, _)
}

fn indented(file: Str, indentation: Str) -> Text {
  indentation + file.replace("\n", "\n{indentation}")
}

test "no invisible character at the start of a line changes what's read, unless it's a line break" {
  set_time_limit(120s)
  (before, after) = each(("", ""), (" \u{200f}", "\t"), ("", "\u{c}"), ("", "\r"))
  (meant, breaks) = (real_reading(good_cues, good_timeline), line_breaks())
  for char in chars_with(["White_Space", "Default_Ignorable_Code_Point"]) {
    if breaks.has("{char}") { continue }
    start = "{before}{char}{after}"
    expect (Int(char), real_reading(indented(good_cues, start), indented(good_timeline, start)))
      == (Int(char), meant)
  }
}

test "indentation doesn't hide a line break that's a mistake" {
  line = each("", "\u{200f}")
    + each("\u{b}", "\u{85}", "\u{2028}", "\u{2029}", "#\r", "#\u{c}")
    + each("\u{200f}", "# note", "0 go 1")
  expect real_reading("channels a\n{line}", "") == :wrong_cues(2)
  expect real_reading(good_cues, line) == :wrong_timeline(1)
}
