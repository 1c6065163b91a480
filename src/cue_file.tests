import ./show { Follow, simple_cue, times }

// Returns the mistake in a file whose first line declares the channels 1, 2 and 3.
fn mistake_in(rest: Str) -> Text {
  _ = parse("channels 1 2 3\n{rest}") catch e { return "{e.line}: {e.message}" }
  "no mistake"
}

test "cues are read with their times and levels" {
  show = parse("""
    channels 1 2 3
    channels cyc
    cue 1.5 delay 0.25 fade 3  # sunrise
      2-cyc @ 50%
      1@7
    cue empty
    cue b fade 1 delay 2
      3 1 @ 0
    """)
  expect show.channels.map(channel => channel.name) == ["1", "2", "3", "cyc"]
  expect show.cues == [
    simple_cue(250, 3000, [(0, 7), (1, 32_768), (2, 32_768), (3, 32_768)], name: "1.5"),
    Cue { name: "empty" },
    simple_cue(2000, 1000, [(0, 0), (2, 0)], name: "b"),
  ]
}

test "mistakes in channels" {
  expect parse("# nothing") fails syntax.Mistake { line: 1, .. }
  expect mistake_in("channels 2") == "2: there's already a channel '2'"
  expect mistake_in("channels 4-9").starts_with("2: '4-9' can't name a channel")
  expect mistake_in("channels a,b").starts_with("2: 'a,b' can't name a channel")
  expect mistake_in("channels").starts_with("2: expected 'channels NAME...'")
}

test "mistakes in a cue's heading" {
  expect mistake_in("cue a\ncue a") == "3: there's already a cue 'a'"
  time = each("3/", "/6", "1/2/3")
  expect mistake_in("cue a {each("delay", "fade")} {time}").starts_with("2: '{time}' isn't a time")
  expect mistake_in("cue a fade -1").starts_with("2: '-1' isn't a time")
  expect mistake_in(each("cue a fade", "cue a fade 1 fade 2", "cue a wait 1", "cue a fade 3 / 6"))
    == "2: expected 'cue NAME [delay SECONDS] [fade SECONDS] [follow SECONDS NEXT]'"
}

test "a follow-on goes anywhere in a heading, and may name a cue that's called like a keyword" {
  heading = each(
    "follow 3 fade delay 1 fade 2",
    "fade 2 follow 3 fade delay 1",
    "delay 1 fade 2 follow 3 fade",
  )
  expect parse("channels 1\ncue follow {heading}\ncue fade").cues[0]
    == Cue { name: "follow", times: times(1000, 2000), follow: Follow { after: 3000, next: 1 } }
}

test "mistakes in follow-ons" {
  words = each("follow", "follow 1", "follow b", "follow 1 b c", "follow 1 b follow 1 b")
  expect mistake_in("cue a {words}\ncue b").starts_with("2: expected 'cue NAME")
  expect mistake_in("cue a follow 1/2 b\ncue b").starts_with("2: '1/2' isn't a time")
  expect mistake_in("cue a follow 1 b\nsub b") == "2: there's no cue 'b' to follow this one"
  expect mistake_in("cue a follow 0 a") == "2: the follow-ons from cue 'a' loop back to it"
}

test "unknown follow-ons and then loops are the last things checked" {
  cues = "cue a follow 1 a\ncue b follow 1 x\ncue c follow 1 y\n"
  expect mistake_in("{cues}4 @ 0").starts_with("5: no channel")
  expect mistake_in("{cues}curve").starts_with("5: a curve's first row")
  expect mistake_in(cues).starts_with("3: there's no cue 'x'")
}

test "every way to link five cues is refused at the first heading in a loop, if it has one" {
  for code in 0..6.pow(5) {
    nexts = List.filled_by(5, cue => code / 6.pow(cue) % 6) + [5]  // Cue 5 ends a chain.
    var cues = "", expected = "no mistake"
    for cue in reverse 0..5 {
      cues = "cue {cue} follow 1 {nexts[cue]}\n{cues}"
      var reached = cue
      for _ in 0..5 {
        reached = nexts[reached]
        if reached == cue {
          expected = "{cue + 2}: the follow-ons from cue '{cue}' loop back to it"
        }
      }
    }

    expect (cues, mistake_in("{cues}cue 5")) == (cues, expected)
  }
}

test "mistakes in levels" {
  expect mistake_in("1 @ 5").starts_with("2: levels belong under")
  expect mistake_in("cue a\n4 @ 5") == "3: no channel '4' is declared above"
  expect mistake_in("cue a\n1- @ 5") == "3: no channel '' is declared above"
  expect mistake_in("cue a\n3-1 @ 5") == "3: the range '3-1' runs backward"
  expect mistake_in("cue a\n@ 5") == "3: expected a channel before '@'"
  expect mistake_in("cue a\n1 @ 5 6").starts_with("3: '5 6' isn't a level")
  expect mistake_in("cue a\n1-3 @ 5\n2 @ 6") == "4: channel '2' already has a level here"
}

test "a level's own times replace the cue's, and channels with the same times share a part" {
  show = parse("""
    channels 1 2 3 4 delay fade
    cue a delay 1 fade 2
      1 @ 1 fade 0
      2 @ 2 delay 3
      3@3 delay 4 fade 5
      4 @ 4
      delay fade @ 5 fade 5 delay 4
    """)
  expect show.cues[0].parts == [
    Part { times: times(1000, 0), look: Map.of_pairs([(0, 1)]) },
    Part { times: times(3000, 2000), look: Map.of_pairs([(1, 2)]) },
    Part { times: times(4000, 5000), look: Map.of_pairs([(2, 3), (4, 5), (5, 5)]) },
    Part { times: times(1000, 2000), look: Map.of_pairs([(3, 4)]) },
  ]
}

test "mistakes in a level's own times" {
  words = each("fade", "fade 1 2", "fade 3 / 6", "fade 1 fade 1", "delay 1 fade 2 delay 1")
  expect mistake_in("cue a\n1 @ 5 {words}")
    == "3: expected 'CHANNEL... @ LEVEL [delay SECONDS] [fade SECONDS]'"
  expect mistake_in("cue a\n1 @ fade 1").starts_with("3: 'fade 1' isn't a level")
  expect mistake_in("cue a\n1 @ 5 delay soon").starts_with("3: 'soon' isn't a time")
  expect mistake_in("cue a\n1 @ 5 follow 1 b\ncue b") == "3: 'follow' belongs on a 'cue' line"
  expect mistake_in("sub a\n1 @ 5 {each("delay", "fade")} 0")
    == "3: a submaster's level can't have a time"
  expect mistake_in("cue a\n1-3 @ 5\n2 @ 5 delay 1") == "4: channel '2' already has a level here"
}

test "a range that covers 7 has 07 too, so neither can be set again" {
  expect mistake_in("channels 7 07\ncue a\n7 @ 5\n07 @ 6") == "no mistake"
  expect mistake_in("channels 7 07\ncue a\n7-7 @ 5\n07 @ 6")
    == "5: channel '07' already has a level here"
  expect mistake_in("cue a\n01-3 @ 5") == "3: no channel '01' is declared above"
}

test "a submaster holds the levels below it, and may share a cue's name" {
  show = parse("channels 1 2\ncue a\n1 @ 5\nsub a\n1-2 @ 9")
  expect show.cues == [simple_cue(0, 0, [(0, 5)], name: "a")]
  expect show.submasters == [Submaster { name: "a", look: Map.of_pairs([(0, 9), (1, 9)]) }]
  expect mistake_in("sub a\nsub a") == "3: there's already a submaster 'a'"
}

test "a channel has its own curve, or else the one for all, wherever it's declared" {
  show = parse("""
    channels 1 2 3
    curve 2-3
      0 -> 7
      100% -> 7
    curve
      0->100%
      65535 -> 0
    channels 4
    """)
  expect show.channels.map(channel => channel.curve.output(5)) == [65_530, 7, 7, 65_530]
}

test "mistakes in curves" {
  expect mistake_in("cue a\n0 -> 0") == "3: rows belong under a 'curve' line"
  expect mistake_in("cue a\ncurve\n1 @ 0").starts_with("4: levels belong under")
  expect mistake_in("curve\ncurve") == "3: there's already a curve for all channels"
  expect mistake_in("curve 1-2\ncurve 2") == "3: channel '2' already has a curve"
  expect mistake_in("curve square") == "2: no channel 'square' is declared above"
  expect mistake_in("curve\n0 -> 65536").starts_with("3: '65536' isn't a level")
  expect mistake_in("curve\n0 -> 0\n0% -> 1")
    == "4: a curve's requested levels must rise from row to row"
  expect mistake_in(each("curve", "curve\n0 -> 0\n99% -> 9", "curve 1\n1 -> 0\n100% -> 9"))
    == "2: a curve's first row must be for 0, and its last for 100%"
}
