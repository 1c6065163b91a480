// What the cue file and the timeline have in common: lines, comments, times and levels.
import unicode
import ./level { Level, full }
import ./split { Split }
import ./timing { Millis, max_millis }

// Something that's wrong in a file, and the number of its line.
pub data Mistake { line: Int, message: Text }

// A line that says something, without its comment.
pub data Line { number: Int, text: Str }

pub fn is_invisible(char: Char) -> Bool { char.is_space() or unicode.is_default_ignorable(char) }

// Unicode's line breaks, apart from LF. An editor may show any of them as the end of a line, but a
// comment would run on past it, and hide a cue.
fn is_other_line_break(char: Char) -> Bool {
  char is '\u{b}' | '\u{c}' | '\r' | '\u{85}' | '\u{2028}' | '\u{2029}'
}

// Of those line breaks, a form feed and a CR are allowed at either end of a line.
fn is_indentation(char: Char) -> Bool {
  char is '\u{c}' | '\r' or (is_invisible(char) and not is_other_line_break(char))
}

// Whether a '#' between these two parts of a line is a word by itself.
fn stands_alone(before: Str, after: Str) -> Bool {
  before.trim_end() != before and after.first_chars(1).chars.all(char => char.is_space())
}

// Splitting a file into lines loses none of its zero bytes.
proof fn zero_is_in_a_line(file: [u8]) {
  claim if file.has(0) {
    any line in file.line_list() { line.has(0) }
  }

  end = file.find_or_end('\n')
  if end < file.size { zero_is_in_a_line(file[end + 1..]) }
}

pub fn lines(file: Str) -> List<Line> {
  claim if succeeds { not file.has(0) } by { zero_is_in_a_line(file) }

  var found = List<Line>()
  for index, indented in file.lines() {
    // A crash can turn the rest of a file into zeros, which a comment would hide.
    if indented.has(0) {
      fail Mistake {
        line: index + 1,
        message: "the line has a zero byte (U+0000), so the file may be damaged",
      }
    }

    (_, whole) = unicode.split_prefix_where(indented, is_indentation)
    if whole.trim().chars.any(is_other_line_break) {
      fail Mistake { line: index + 1, message: "lines must end with LF or CR LF" }
    }

    (text, comment) = whole.cut('#')
    if text.is_empty() { continue }
    line = Line { number: index + 1, text }

    // In `cue LX#1 fade 3` or `cue LX #1 fade 3`, a comment would take the fade with it.
    if comment is some(after) and not stands_alone(text, after) {
      fail line.mistake(
        "'#' can't be part of a word: put a space before a comment's '#', and one after it"
      )
    }

    found.push(line)
  }

  found
}

pub fn Line.words(self) -> List<Str> { @text.words().list() }

pub fn Line.mistake(self, take message: Text) -> Mistake { Mistake { line: @number, message } }

spec fn is_digits(text: [u8]) -> Bool {
  text.size > 0 and every byte in text { '0' <= byte <= '9' }
}

// A word's value in thousandths, if it's digits with at most three of them after a point.
spec fn spelled(word: [u8]) -> Int? {
  (whole, after_point) = word.cut('.')
  if not is_digits(whole) { return none }
  fraction = after_point else return value_of_digits(whole, 10) * 1000
  if not is_digits(fraction) or fraction.size > 3 { return none }
  unit = if fraction.size == 1 { 100 } else if fraction.size == 2 { 10 } else { 1 }
  value_of_digits(whole, 10) * 1000 + value_of_digits(fraction, 10) * unit
}

// Reads a number with up to three decimal places, exactly.
fn thousandths(word: Str) -> Int? {
  claim result
    == if spelled(word) is some(value) and value <= Int.max_value() { value } else { none }

  (whole, after_point) = word.cut('.')
  fraction = after_point else "0"
  if whole.is_empty() or fraction.is_empty() or fraction.size > 3 { return none }
  Int.of(try "{whole}{fraction.pad_end(3, '0')}".to_u64())
}

pub fn parse_seconds(word: Str) -> Millis? {
  claim result == if spelled(word) is some(millis) and millis <= max_millis { millis } else { none }

  Millis.of(try thousandths(word))
}

spec fn is_split(read: Split?, up: Millis?, down: Millis?) -> Bool {
  time = read else return up is none or down is none
  time.up == up and time.down == down
}

// Reads UP/DOWN, or a single time that serves both ways.
fn parse_split(word: Str) -> Split? {
  claim if word.find('/') is some(slash) {
    is_split(result, parse_seconds(word[..slash]), parse_seconds(word[slash + 1..]))
  } else {
    is_split(result, parse_seconds(word), parse_seconds(word))
  }

  (up, down) = word.cut('/')
  Split { up: try parse_seconds(up), down: try parse_seconds(down else up) }
}

// A percentage is rounded to the nearest level, with halves going up.
fn parse_level(word: Str) -> Level? {
  claim if word.strip_suffix("%") is some(digits) {
    if spelled(digits) is some(share) and share <= 100_000 {
      result is some(level) and -50_000 < level * 100_000 - share * full <= 50_000
    } else {
      result is none
    }
  } else {
    result
      == if is_digits(word) and value_of_digits(word, 10) <= full {
        value_of_digits(word, 10)
      } else {
        none
      }
  }

  percent = word.strip_suffix("%") else return Level.of(try word.to_u64())
  part = try thousandths(percent)
  if part > 100_000 { return none }
  (part * full + 50_000) / 100_000
}

const seconds_help: Text = "seconds from 0 to {max_millis / 1000}, with at most 3 decimal places"

pub fn Line.seconds(self, word: Str) -> Millis {
  claim if succeeds { parse_seconds(word) == result } else { parse_seconds(word) is none }

  parse_seconds(word) else fail @mistake("'{word}' isn't a time: expected {seconds_help}")
}

pub fn Line.split_seconds(self, word: Str) -> Split {
  claim if succeeds { parse_split(word) == result } else { parse_split(word) is none }

  parse_split(word)
    else fail @mistake("'{word}' isn't a time: expected {seconds_help}, or two of those as UP/DOWN")
}

pub fn Line.level(self, word: Str) -> Level {
  claim if succeeds { parse_level(word) == result } else { parse_level(word) is none }

  parse_level(word)
    else fail @mistake("'{word}' isn't a level: expected 0 to {full}, or 0% to 100%")
}
