// How the command reads the text of its two files, and reports their mistakes.
import server/scenarios { write_file }
import ../main { expect_mistake, expect_rows, overlapping_cues, with_files }

const comment_help =
  "'#' can't be part of a word: put a space before a comment's '#', and one after it"

const zero_help = "the line has a zero byte (U+0000), so the file may be damaged"

// Reporting a mistake

test "a mistake is reported with its file and line, and no frames are printed" with scenarios {
  with_files(overlapping_cues, "0 go up\n9 go out", () => {
    expect_mistake("timeline:2: the cue file has no cue 'out'")

    write_file("cues", "channels 1\ncue up\n2 @ 0")
    expect_mistake("cues:3: no channel '2' is declared above")
  })
}

test "an unknown word after a level is quoted with it" with scenarios {
  with_files("channels 1\ncue a\n  1 @ 50% slowly\n", "0 go a\n", () => {
    expect_mistake("cues:3: '50% slowly' isn't a level: expected 0 to 65535, or 0% to 100%")
  })
}

test "an unknown follow-on is reported before a loop, or a mistake in the timeline" with scenarios {
  with_files("channels 1\ncue a follow 1 a\ncue b follow 1 x\n", "0 go missing\n", () => {
    expect_mistake("cues:3: there's no cue 'x' to follow this one")
  })
}

// Names

test "a channel can't take a fixed column's name" with scenarios {
  with_files("channels 1 2\nchannels door frame\ncue up\n  1 @ 100%\n", "0 go up\n", () => {
    expect_mistake("cues:2: 'frame' can't name a channel: the sheet already has that column")

    write_file("cues", "channels seconds\ncue up\n")
    expect_mistake("cues:1: 'seconds' can't name a channel: the sheet already has that column")
  })
}

test "cues and submasters may have those names, and channels may have similar ones" with scenarios {
  cues = "channels Seconds frames\ncue seconds\nframes @ 5\nsub frame\nSeconds @ 7\nsub seconds"
  with_files(cues, "0 go seconds\n0 sub frame @ 100%", () => {
    expect_rows("", ["frame,seconds,Seconds,frames", "0,0.000,7,5"])
  })
}

test "a name with a character that can't be seen is refused at its heading" with scenarios {
  with_files("channels 1\ncue a\n1 @ 50\ncue a\u{a0}\n1 @ 60\n", "0 go a\n", () => {
    expect_mistake("cues:4: a name can't have the invisible or control character U+00A0")

    write_file("cues", "channels 1\ncue a\n1 @ 50\nsub wa\u{200b}sh\n1 @ 60\n")
    expect_mistake("cues:4: a name can't have the invisible or control character U+200B")
  })
}

test "the two spellings of an accented letter make different names" with scenarios {
  cues = "channels 1\ncue caf\u{e9}\n1 @ 10\ncue cafe\u{301}\n1 @ 20\n"
  with_files(cues, "0 go cafe\u{301}\n1 go caf\u{e9}\n", () => {
    expect_rows("--fps 1", ["frame,seconds,1", "0,0.000,20", "1,1.000,10"])
  })
}

// Comments

test "a '#' that stands alone or begins its line makes a comment, which may have more"
    with scenarios {
  cues = "#rig\nchannels Frame frames #\ncue frame fade 2 # was LX #1\n"
    + "  #Frame @ 100%\n  frames @ 1000\t#\tlow\n"
  with_files(cues, "## Act one\n#0 go missing\n0 go frame # slow\n", () => {
    expect_rows("--fps 1", [
      "frame,seconds,Frame,frames",
      "0,0.000,0,0",
      "1,1.000,0,500",
      "2,2.000,0,1000",
    ])
  })
}

test "a cue named with a '#' doesn't lose its delay and its fade" with scenarios {
  with_files("channels a\ncue LX#1 delay 1 fade 3\na @ 100%", "0 go LX#1", () => {
    expect_mistake("cues:2: {comment_help}")
  })
}

test "a '#' before a word doesn't swallow the rest of the line" with scenarios {
  with_files("channels 1\ncue LX #1 fade 3\n  1 @ 100%\n", "0 go LX #1\n", () => {
    expect_mistake("cues:2: {comment_help}")

    write_file("cues", "channels 1 2\ncurve #2\n  0 -> 0\n  100% -> 0\n")
    expect_mistake("cues:2: {comment_help}")

    write_file("cues", "channels 1\ncue storm\n  1 @ 100%\n")
    write_file("timeline", "# Act one\n0 go storm #2\n")
    expect_mistake("timeline:2: {comment_help}")
  })
}

// Line breaks and zero bytes

test "a timeline whose lines end with CR alone isn't taken for one long comment" with scenarios {
  with_files(overlapping_cues, "# Act one.\r0 go up\r", () => {
    expect_mistake("timeline:1: lines must end with LF or CR LF")
  })
}

test "a firing isn't lost in a comment that ends with a word processor's line break"
    with scenarios {
  with_files(overlapping_cues, "# Act one.\u{b}0 go up\n", () => {
    expect_mistake("timeline:1: lines must end with LF or CR LF")
  })
}

test "a file that's filled with zeros from inside a comment is refused" with scenarios {
  zeros = "\u{0}".repeat(each(4, 16, 4096))
  with_files("channels 1\ncue a\n1 @ 50\n", "# act one{zeros}", () => {
    expect_mistake("timeline:1: {zero_help}")

    write_file("cues", "channels 1 2\ncue a\n1 @ 50\n2 @ 60 # warm{zeros}")
    write_file("timeline", "0 go a\n")
    expect_mistake("cues:4: {zero_help}")
  })
}

// Indentation

test "invisible characters at the start of a line are indentation" with scenarios {
  cues = "\u{200e}# rig\nchannels 1\n \u{ad}\t\u{2067}# dawn\n\u{200f}cue אור fade 2\n"
    + "\u{a0}\u{a0}1 @ 1000\n\u{61c}\u{fe0f}\n"
  with_files(cues, "\u{200f}# act one\n0 go אור\n\u{202b}#1 go אור\n", () => {
    expect_rows("--fps 1", ["frame,seconds,1", "0,0.000,0", "1,1.000,500", "2,2.000,1000"])
  })
}

test "two timelines that each begin with a byte-order mark can be joined" with scenarios {
  cues = "channels 1\ncue a\n1 @ 50\ncue b\n1 @ 70\n"
  with_files(cues, "\u{feff}0 go a\r\n\u{feff}2 go b\r\n", () => {
    expect_rows("--fps 1", ["frame,seconds,1", "0,0.000,50", "1,1.000,50", "2,2.000,70"])
  })
}
