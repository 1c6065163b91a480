// What the cue file and the timeline have in common: lines, comments, times and levels.
import ./level { Level, full }
import ./timing { Millis, max_millis }

// Something that's wrong in a file, and the number of its line.
pub data Mistake { line: Int, message: Text }

// A line that says something, without its comment.
pub data Line { number: Int, text: Str }

pub fn lines(file: Str) -> List<Line> {
  var found = List<Line>()
  for index, whole in file.trim_prefix("\u{feff}").lines() {
    (text, _) = whole.cut('#')
    if not text.is_blank() { found.push(Line { number: index + 1, text }) }
  }

  found
}

pub fn Line.words(self) -> List<Str> { @text.words().list() }

pub fn Line.mistake(self, take message: Text) -> Mistake { Mistake { line: @number, message } }

// Reads a number with up to three decimal places, exactly.
fn thousandths(word: Str) -> Int? {
  (whole, after_point) = word.cut('.')
  fraction = after_point else "0"
  if whole.is_empty() or fraction.is_empty() or fraction.size > 3 { return none }
  Int.of(try "{whole}{fraction.pad_end(3, '0')}".to_u64())
}

pub fn parse_seconds(word: Str) -> Millis? { Millis.of(try thousandths(word)) }

// A percentage is rounded to the nearest level, with halves going up.
fn parse_level(word: Str) -> Level? {
  percent = word.strip_suffix("%") else return Level.of(try word.to_u64())
  part = try thousandths(percent)
  if part > 100_000 { return none }
  (part * full + 50_000) / 100_000
}

const seconds_help: Text = "seconds from 0 to {max_millis / 1000}, with at most 3 decimal places"

pub fn Line.seconds(self, word: Str) -> Millis {
  parse_seconds(word) else fail @mistake("'{word}' isn't a time: expected {seconds_help}")
}

pub fn Line.level(self, word: Str) -> Level {
  parse_level(word)
    else fail @mistake("'{word}' isn't a level: expected 0 to {full}, or 0% to 100%")
}
