// Draws channels in any order, and checks which of them a range gives. These tests don't rely on
// the plain reader.
import ./channel_list
import ./cue_file
import ./show { Show }

// In rising order, so a number's position here stands for its value.
const numbers: List<Text> = [
  "0",
  "1",
  "2",
  "9",
  "10",
  "19",
  "101",
  "9223372036854775808",
  "18446744073709551616",
  "18446744073709551617",
  "9".repeat(40),
  "1" + "0".repeat(40),
]

const words: List<Text> = ["house", "2a", "a2", "1.5", "2.", "1e1", "1_0", "0x2"]

type Rank = Int where 0 <= it < numbers.size
type Zeros = Int where 0 <= it <= 2
type Word = Int where 0 <= it < words.size
type Name = number(Rank, Zeros) | word(Word)

fn Name.spelled(self) -> Text {
  match self {
    :number(rank, zeros) => "0".repeat(zeros) + numbers[rank]
    :word(word) => words[word]
  }
}

type Use = cue | submaster | curve

// The channels that are declared above the range's line, in order, and those that come below it.
data Rig { above: List<Name>, below: List<Name> }

fn Rig.of(drawn: [Name], split: u8) -> Rig {
  names = Set.of(drawn).keys()
  at = names.size - Int(split) % (names.size / 2 + 1)
  Rig { above: names[..at], below: names[at..] }
}

fn declarations(names: [Name]) -> Text { names.map(name => "channels {name.spelled()}\n").join("") }

fn is_lit(show: Show, channel: Size, use: Use) -> Bool {
  match use {
    :cue => show.cues[0].parts[0].look.has(channel)
    :submaster => show.submasters[0].look.has(channel)
    :curve => show.channels[channel].curve.output(0) == 5
  }
}

// Returns the channels that `word` gives, in the order of the columns, or none if it's refused.
fn Rig.selected(self, word: Str, use: Use) -> List<Name>? {
  section = match use {
    :cue => "cue a\n{word} @ 5\n"
    :submaster => "sub a\n{word} @ 5\n"
    :curve => "\ncurve {word}\n0 -> 5\n100% -> 5\n"
  }

  show = cue_file.parse(declarations(@above) + section + declarations(@below)) catch e {
    expect e.line == @above.size + 2
    return none
  }

  names = @above + @below
  expect show.channels.map(channel => channel.name) == names.map(name => name.spelled())
  var lit = List<Name>()
  for channel, name in names {
    if is_lit(show, channel, use) { lit.push(name) }
  }

  lit
}

// For two numbers, the answer doesn't depend on where anything above was declared.
fn Rig.meant(self, first: Name, last: Name) -> List<Name>? {
  (from, to) = (try @above.find(first), try @above.find(last))
  if first is :number(low, _) and last is :number(high, _) {
    if low > high { return none }
    return @above.filter(name => name is :number(rank, _) and low <= rank <= high)
  }

  if from > to { return none }
  copy @above[from..=to]
}

fn Rig.check(self, use: Use) {
  names = @above + @below
  for first in names {
    if @above.has(first) { expect @selected(first.spelled(), use) == [first] }
    for last in names {
      range = "{first.spelled()}-{last.spelled()}"
      expect (range, @selected(range, use)) == (range, @meant(first, last))
    }
  }
}

type Names = List<Name> where it.size <= 8

test "two numbers give those between them in any order, and other ranges go by declaration" (
  drawn: Names,
  split: u8,
  use: Use,
) {
  Rig.of(drawn, split).check(use)
}

fn all_names() -> List<Name> {
  var names = List.filled_by(words.size, word => Name.word(word))
  for rank in 0..numbers.size { names.extend([Name.number(rank, 0), :number(rank, 2)]) }
  names
}

test "every range is right among all the names, declared rising or falling" {
  names = all_names()
  Rig { above: each(names, names.reversed()), below: [:number(2, 1)] }.check(each(Use.all))
}

// An item of --channels: a name or a range. It picks from the declared names and one other.
data Item { first: u8, last: u8? }

// Returns an item's text, and its columns unless it's wrong.
fn Item.meant(self, declared: [Name]) -> (Text, List<Name>?) {
  names = declared + [Name.word(0)]
  first = names[Int(@first) % names.size]
  pick = @last else return (first.spelled(), if declared.has(first) { [first] } else { none })
  last = names[Int(pick) % names.size]
  var columns = Rig { above: declared, below: [] }.meant(first, last)
  if first is :number(_, _) and last is :number(_, _) and edit columns is some(found) {
    found.sort_by(name => if name is :number(rank, _) { rank } else { panic("it's a number") })
  }

  ("{first.spelled()}-{last.spelled()}", columns)
}

fn check_list(declared: [Name], items: [Item]) {
  meant = items.map(item => item.meant(declared))
  list = meant.map(((text, _)) => text).join(",")
  show = cue_file.parse(declarations(declared))
  if meant.first_where(((_, columns)) => columns is none) is some((wrong, _)) {
    _ = channel_list.parse(list, show) catch e {
      expect (list, e.item) == (list, wrong)
      return
    }

    panic("'{list}' was accepted")
  }

  var expected = List<Name>()
  for (_, columns) in meant {
    for name in columns else [] { expected.push_unique(name) }
  }

  expect (list, channel_list.parse(list, show).map(channel => declared[channel]))
    == (list, expected)
}

type Items = List<Item> where 1 <= it.size <= 4

test "a list has each item's channels in turn, or is refused at its first wrong item" (
  first: Name,
  drawn: Names,
  items: Items,
) {
  declared = Set.of([first] + drawn).keys()
  check_list(declared, items)

  // Most drawn lists have a wrong item, so they're tried without those too.
  right = items.filter(item => item.meant(declared).1 is not none)
  if not right.is_empty() { check_list(declared, right) }
}

test "every listed range is in order among all the names, declared rising or falling" {
  declared = each(all_names(), all_names().reversed())
  for first in 0..declared.size {
    for last in 0..declared.size {
      check_list(declared, [Item { first: u8(first), last: u8(last) }])
    }
  }
}
