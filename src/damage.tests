// Damages a good pair of files in many ways. Each result has to be refused at the line where the
// plain readers refuse it, or else be read just as they read it.
import ./columns
import ./plain_reader
import ./sample_files { Reading, Unit, good_cues, good_timeline, pieces, real_reading }
import ./sheet
import ./timing { max_millis }

// What may be put into a file.
const marks = " \t\n\r#@->.,/%+016eé\u{0}\u{b}\u{c}\u{85}\u{a0}\u{2028}\u{feff}"

const phrases =
  "\r\n|->|65536|99999999999999999999|channels|cue|sub|curve|delay|fade|follow|go|cyc| fade 1| 2"

const scraps: List<Text> = pieces(marks, :character) + phrases.split('|').map(phrase => "{phrase}")

type Slip = drop | repeat | swap_with_next | cut_off | insert(Size) | replace(Size)

data Damage { unit: Unit, at: u16, slip: Slip }
type Damages = List<Damage> where it.size <= 4

fn slipped(take parts: List<Text>, at: Size, slip: Slip) -> Text {
  match slip {
    :drop => parts[at] = ""
    :repeat => parts[at] = parts[at].repeat(2)
    :swap_with_next => parts.swap(at, (at + 1) % parts.size)
    :cut_off => parts.truncate(at)
    :insert(scrap) => parts.insert(at, scraps[scrap % scraps.size])
    :replace(scrap) => parts[at] = scraps[scrap % scraps.size]
  }

  parts.join("")
}

fn damaged(file: Str, damages: [Damage]) -> Text {
  var text: Text = file
  for damage in damages {
    parts = pieces(text, damage.unit)
    if not parts.is_empty() {
      text = slipped(parts, Int(damage.at) % parts.size, damage.slip)
    }
  }

  text
}

fn with_one_slip(file: Str, unit: Unit) -> List<Text> {
  var slips: List<Slip> = [:drop, :repeat, :swap_with_next, :cut_off], files = List<Text>()
  for scrap in 0..scraps.size { slips.extend([Slip.insert(scrap), :replace(scrap)]) }
  parts = pieces(file, unit)
  for at in 0..parts.size {
    for slip in slips { files.push(slipped(parts, at, slip)) }
  }

  files
}

fn plain_reading(cues: Str, timeline: Str) -> Reading {
  parsed = plain_reader.read_show(cues) catch e { return :wrong_cues(e.line) }
  :read(parsed, plain_reader.read_timeline(timeline, parsed) catch e {
    return :wrong_timeline(e.line)
  })
}

// Returns whether the files were accepted. Those that are have to play to the latest time, too.
fn check(cues: Str, timeline: Str) -> Bool {
  reading = real_reading(cues, timeline)
  expect (cues, timeline, reading) == (cues, timeline, plain_reading(cues, timeline))
  :read(parsed, events) = reading else return false
  var lines = 0
  sheet.write(
    parsed,
    events,
    sheet.Frames { rate: 1000, from: max_millis, to: max_millis },
    columns.all_channels(parsed),
    _ => lines += 1,
  )
  expect lines == 2
  true
}

test "the undamaged files are accepted" {
  expect check(good_cues, good_timeline)
  expect check(good_cues.replace("\n", "\r\n"), good_timeline.replace("\n", "\r\n"))
}

test "a cue file with one slip is refused at its line, or read as written" {
  set_time_limit(120s)
  files = with_one_slip(good_cues, each(Unit.all))
  accepted = files.count(cues => check(cues, good_timeline))
  expect 0 < accepted < files.size
}

test "a timeline with one slip is refused at its line, or read as written" {
  set_time_limit(120s)
  files = with_one_slip(good_timeline, each(Unit.all))
  accepted = files.count(timeline => check(good_cues, timeline))
  expect 0 < accepted < files.size
}

test "files with several slips are refused at their line, or read as written" (
  in_cues: Damages,
  in_timeline: Damages,
) {
  (cues, timeline) = (damaged(good_cues, in_cues), damaged(good_timeline, in_timeline))
  _ = check(cues, timeline)
  _ = check(good_cues, timeline)
}
