test "blank lines, comments and a byte-order mark are skipped, and lines keep their numbers" {
  found = lines("\u{feff}a b\r\n\n  # note\n\tc # d")
  expect found.map(line => line.number) == [1, 4]
  expect found.map(line => line.words().join(" ")) == ["a b", "c"]
}

// Every text of up to `most` characters from the alphabet.
fn all_texts(alphabet: Str, most: Int) -> List<Text> {
  if most == 0 { return [""] }
  var texts: List<Text> = [""]
  for rest in all_texts(alphabet, most - 1) {
    for char in alphabet.chars { texts.push("{char}{rest}") }
  }

  texts
}

// Returns the words that are read from a file of one line, or none if it's refused.
fn words_read(file: Str) -> Text? {
  found = lines(file) catch _ { return none }
  found.map(line => line.words().join(" ")).join("\n")
}

test "words are dropped only from a '#' that stands alone or begins its line" {
  ending = each("", "\n", "\r\n")
  for text in all_texts("#a@é \t", 6) {
    words = text.words().list()
    end = if text.trim().starts_with("#") { 0 } else { words.find("#") else words.size }
    said = words[..end].join(" ")
    expect (text, words_read(text + ending))
      == (text, if said.has('#') { none } else { some(said) })
  }
}

test "a no-break space will do after a comment's '#', but before it, it's part of a word" {
  expect words_read("a #\u{a0}slow") == "a"
  expect words_read(each("a\u{a0}# slow", "a #\u{200b}1")) is none
}

test "a page break between two lines is skipped" {
  expect lines("a\u{c}\n\u{c}\n\u{c}b").map(line => line.words().join(" ")) == ["a", "b"]
}

test "a time is read exactly" (time: Millis) {
  expect parse_seconds("{time / 1000}.{(time % 1000).zero_pad(3)}") == time
}

test "a time can leave out decimal places" {
  expect parse_seconds("2") == 2000
  expect parse_seconds("2.5") == 2500
  expect parse_seconds("0.07") == 70
}

test "what isn't a time is refused" {
  word = each(
    "",
    ".",
    "1.",
    ".5",
    "-1",
    "+1",
    "1.-5",
    "1.2.3",
    "1e3",
    "2s",
    "0.0001",
    "1000000000000.001",
    "9223372036854776",
    "99999999999999999999",
  )
  expect parse_seconds(word) is none
}

test "a split time is two times in one word, and a single one serves both ways" {
  expect parse_split("3/0.5") == Split { up: 3000, down: 500 }
  expect parse_split("3") == Split { up: 3000, down: 3000 }
  expect parse_split(each("", "/", "3/", "/3", "1/2/3", "1//2", "1/1000000000000.001")) is none
}

test "a level is a 16-bit number or a percentage" {
  expect parse_level("0") == 0
  expect parse_level("65535") == full
  expect parse_level("0%") == 0
  expect parse_level("12.5%") == 8192
  expect parse_level("50%") == 32_768
  expect parse_level("100%") == full
}

test "what isn't a level is refused" {
  expect parse_level(each("", "%", "-1", "-0%", "0.5", "65536", "100.001%", "5%%", "full")) is none
}
