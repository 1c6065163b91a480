// Tries whole classes of characters in the places where they could be lost or misread. These tests
// don't rely on the plain readers, which could share a belief with the real ones.
import unicode
import ./cue_file
import ./sample_files { good_cues, good_timeline, pieces, real_reading }
import ./show { Cue, Event, Submaster, Times }
import ./split { Split }

// Every character that has one of these Unicode properties.
fn chars_with(properties: [Str]) -> List<Char> {
  var found = List<Char>()
  for property in properties {
    ranges = unicode.property_ranges(property) else panic("Unicode has this property")
    for ends in ranges.chunks(2) {
      for code in ends[0]..=ends[1] {
        found.push(Char.of(u32(code)) else panic("none is a surrogate"))
      }
    }
  }

  found
}

// All of Unicode's white space that doesn't just move along the line.
fn line_breaks() -> List<Text> {
  var found = List<Text>()
  for code in 0..=0x10ffff {
    char = Char.of(u32(code)) else continue
    if char.is_space() and char != '\t' and unicode.category(char) != :space_separator {
      found.push("{char}")
    }
  }

  found
}

// Returns the file once for each word outside its comments, with `extra` joined to that word's end.
fn with_longer_word(file: Str, extra: Str) -> List<Text> {
  parts = pieces(file, :word)
  var files = List<Text>(), in_comment = false
  for at, part in parts {
    in_comment = part.starts_with("#") or (in_comment and not part.has('\n'))
    if not in_comment and not part.is_blank() {
      files.push(parts[..=at].join("") + extra + parts[at + 1..].join(""))
    }
  }

  files
}

fn indented(file: Str, indentation: Str) -> Text {
  indentation + file.replace("\n", "\n{indentation}")
}

// Names and other words

test "a name is kept whole, with the times that follow it, or else it's refused" {
  mark = Char(u8(each(33..127)))
  name = each("{mark}a", "a{mark}", "a{mark}1")
  cues = "channels c\ncue {name} delay 1 fade 3\nsub {name}"
  match real_reading(cues, "0 go {name}") {
    :read(parsed, events) => {
      expect parsed.cues
        == [Cue { name, times: Times { delay: Split.both(1000), fade: Split.both(3000) } }]
      expect parsed.submasters == [Submaster { name }]
      expect events == [Event { at: 0, action: :go(0) }]
    }
    :wrong_cues(line) => expect line == 2 and mark is '#' | '@'
    :wrong_timeline(_) => panic("the timeline can't name a cue that the cue file has")
  }
}

test "a name is refused for any invisible or control character, with the first one's code" {
  heading = each("cue", "sub")
  (before, after) = each(("", "a"), ("a", ""), ("א", "b\u{2060}"))
  breaks = line_breaks()
  for char in chars_with(["White_Space", "Default_Ignorable_Code_Point", "Cc"]) {
    if char is ' ' | '\t' or breaks.has("{char}") { continue }  // These end the name or its line.
    cues = "channels c\n{heading} {before}{char}{after}\nc @ 5"
    code = "U+{Int(char).hex(4).upper_ascii()}"
    _ = cue_file.parse(cues) catch e {
      expect e.line == 2 and e.message.contains(code)
      continue
    }

    panic("a name with {code} was accepted")
  }
}

test "a name may be in any alphabet" {
  name = each("свет", "φως", "אוֹר", "نُور", "रोशनी", "แสง", "光", "빛", "ánh", "🌙")
  cues = "channels c\ncue {name}\nsub {name}"
  expect real_reading(cues, "0 go {name}\n0 sub {name} @ 5") is :read(_, _)
}

test "nothing that's joined to a word is ignored, and nor is a word that follows it" {
  extra = each("", " ") + "{Char(u8(each(33..127)))}1"
  meant = real_reading(good_cues, good_timeline)
  for cues in with_longer_word(good_cues, extra) {
    expect real_reading(cues, good_timeline) != meant
  }

  for timeline in with_longer_word(good_timeline, extra) {
    expect real_reading(good_cues, timeline) != meant
  }
}

// Line breaks and zero bytes

test "whatever a line ends with, the next one isn't lost in its comment" {
  ending = each(line_breaks() + ["\r\n", "\n\r", "\r\r\n"])
  cues = "channels a\ncue up # slowly{ending}a @ 5"
  timeline = "# Act one.{ending}0 go up"
  (plain_cues, plain_timeline) = ("channels a\ncue up\na @ 5", "0 go up")
  meant = real_reading(plain_cues, plain_timeline)
  ends_line = ending.has('\n')
  expect real_reading(cues, plain_timeline) == if ends_line { meant } else { :wrong_cues(2) }
  expect real_reading(plain_cues, timeline) == if ends_line { meant } else { :wrong_timeline(1) }
}

test "a zero byte is refused at its line, wherever it is and whatever follows it" {
  file = each(good_cues, good_timeline)
  for at in 0..=file.size {
    line = 1 + file[..at].count("\n")
    for rest in [file[at..], "", "\u{0}\u{0}\u{0}\n\u{0}"] {
      zeroed = "{file[..at]}\u{0}{rest}"
      if file == good_cues {
        expect real_reading(zeroed, good_timeline) == :wrong_cues(line)
      } else {
        expect real_reading(good_cues, zeroed) == :wrong_timeline(line)
      }
    }
  }
}

// Indentation

test "no invisible character at the start of a line changes what's read, unless it's a line break" {
  set_time_limit(120s)
  (before, after) = each(("", ""), (" \u{200f}", "\t"), ("", "\u{c}"), ("", "\r"))
  (meant, breaks) = (real_reading(good_cues, good_timeline), line_breaks())
  for char in chars_with(["White_Space", "Default_Ignorable_Code_Point"]) {
    if breaks.has("{char}") { continue }
    start = "{before}{char}{after}"
    expect (Int(char), real_reading(indented(good_cues, start), indented(good_timeline, start)))
      == (Int(char), meant)
  }
}

test "indentation doesn't hide a line break that's a mistake" {
  line = each("", "\u{200f}")
    + each("\u{b}", "\u{85}", "\u{2028}", "\u{2029}", "#\r", "#\u{c}")
    + each("\u{200f}", "# note", "0 go 1")
  expect real_reading("channels a\n{line}", "") == :wrong_cues(2)
  expect real_reading(good_cues, line) == :wrong_timeline(1)
}
