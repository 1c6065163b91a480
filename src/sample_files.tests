// A good pair of files, and helpers for the tests that alter them and read the result.
import ./cue_file
import ./show { Event, Show }
import ./timeline_file

pub const good_cues = """
  # A show with every part of the format.
  channels 1 2 3
  channels cyc a.b_c
  cue 1 delay 0.25 follow 0 out fade 12/6 # slow
    1-3 a.b_c @ 6553
    cyc@12.5% fade 0/1.5 delay 3
  cue 11 fade 1000000000000 delay 2/0 follow 999999999989.875 1
    2 @ 65535

  cue out
  sub 1
    3-cyc @ 100%
  sub 11
  curve 2-3 cyc
    0 -> 7
    50%->25%
    100% -> 0
  curve
    0% -> 0
    65535 -> 100%
  """

pub const good_timeline = """
  # Act one.
  0 go 1 # on the knock
  10.125 go 11

  2 sub 1 @ 50%
  1.5 sub 11@6553 fade 0.5
  1000000000000 go out
  """

pub type Reading = wrong_cues(line: Int) | wrong_timeline(line: Int) | read(Show, List<Event>)

pub fn real_reading(cues: Str, timeline: Str) -> Reading {
  parsed = cue_file.parse(cues) catch e { return :wrong_cues(e.line) }
  :read(parsed, timeline_file.parse(timeline, parsed) catch e { return :wrong_timeline(e.line) })
}

pub type Unit = character | word | line

// Cuts a text into pieces that join up again. Words and the gaps between them are all pieces.
pub fn pieces(text: Str, unit: Unit) -> List<Text> {
  var found = List<Text>(), previous = '\n'
  for char in text.chars {
    begins = match unit {
      :character => true
      :word => found.is_empty() or char.is_space() != previous.is_space()
      :line => previous == '\n'
    }

    if begins { found.push("") }
    found[found.size - 1].push_char(char)
    previous = char
  }

  found
}
