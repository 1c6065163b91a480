import ./cue_file

fn sample_show() -> Show { cue_file.parse("channels 1\ncue a\ncue b\nsub s\nsub t") }

fn mistake_in(file: Str) -> Text {
  _ = parse(file, sample_show()) catch e { return "{e.line}: {e.message}" }
  "no mistake"
}

test "firings are read in the order of their lines" {
  expect parse("2.5 go b  # on the knock\n\n0 go a\n", sample_show())
    == [Event { at: 2500, action: :go(1) }, Event { at: 0, action: :go(0) }]
}

test "mistakes in firings" {
  expect mistake_in("0 go a\n1 go c") == "2: the cue file has no cue 'c'"
  expect mistake_in("soon go a").starts_with("1: 'soon' isn't a time")
  expect mistake_in(each("go a", "0 go", "0 go a b")).starts_with("1: expected 'SECONDS go CUE'")
}

test "a slider is moved at once, or over a time" {
  expect parse("1 sub t @ 100%\n2 sub s@7 fade 0.5", sample_show()) == [
    Event { at: 1000, action: :slide(1, 65_535, 0) },
    Event { at: 2000, action: :slide(0, 7, 500) },
  ]
}

test "mistakes in slider moves" {
  expect mistake_in("0 sub a @ 0") == "1: the cue file has no submaster 'a'"
  expect mistake_in("0 sub s @ 101%").starts_with("1: '101%' isn't a level")
  expect mistake_in(each("0 sub s 5", "0 sub s @", "0 sub s @ 5 fade", "0 go a @ 5"))
    .starts_with("1: expected")
}

test "follow-ons are read as if they were written beneath their firing" {
  show = cue_file.parse("channels 1\ncue c\ncue a delay 9 follow 2 b\ncue b follow 0 c")
  by_hand = cue_file.parse("channels 1\ncue c\ncue a delay 9\ncue b")
  expect parse("5 go a\n7 go c\n1 go b", show)
    == parse("5 go a\n7 go b\n7 go c\n7 go c\n1 go b\n1 go c", by_hand)
}

test "the timeline has no split times" {
  expect mistake_in(each("1/2 go a", "0 sub s @ 5 fade 1/2")).starts_with("1: '1/2' isn't a time")
}
