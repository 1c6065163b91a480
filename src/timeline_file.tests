import ./cue_file

fn sample_show() -> Show { cue_file.parse("channels 1\ncue a\ncue b") }

fn mistake_in(file: Str) -> Text {
  _ = parse(file, sample_show()) catch e { return "{e.line}: {e.message}" }
  "no mistake"
}

test "firings are read in the order of their lines" {
  expect parse("2.5 go b  # on the knock\n\n0 go a\n", sample_show())
    == [Event { at: 2500, action: :go(1) }, Event { at: 0, action: :go(0) }]
}

test "mistakes in firings" {
  expect mistake_in("0 go a\n1 go c") == "2: the cue file has no cue 'c'"
  expect mistake_in("soon go a").starts_with("1: 'soon' isn't a time")
  expect mistake_in(each("go a", "0 go", "0 go a b")).starts_with("1: expected 'SECONDS go CUE'")
}
