// These tests run the real main on a simulated machine. Here are README.md's examples, the exit
// codes, and the helpers for end_to_end/, which has a file for each of the other topics.
import server/scenarios { CommandResult, run_command, start_command, write_file }

pub const overlapping_cues = """
  channels 1 2
  cue up fade 2
    1-2 @ 4000
  cue down delay 0.25 fade 0.5
    1 @ 0
  """

// Runs a test's commands on a machine that has the files `cues` and `timeline`.
pub fn with_files(cues: Str, timeline: Str, scene: fn()) {
  scenarios.run(main, autostart: false, files: [("cues", cues), ("timeline", timeline)], scene)
}

pub fn expect_rows(arguments: Str, rows: [Str]) {
  expect run_command("cues timeline {arguments}")
    == CommandResult { stdout: rows.join("\n") + "\n" }
}

pub fn expect_mistake(message: Str, arguments: Str = "") {
  expect run_command("cues timeline {arguments}")
    == CommandResult { exit_code: 1, stderr: "cuefade: {message}\n" }
}

const dawn_cues: [u8] = embed "../examples/dawn.cues"
const dawn_timeline: [u8] = embed "../examples/dawn.timeline"
const dawn_sheet: [u8] = embed "../examples/dawn.csv"

test "the first example in README.md, which has every kind of line" with scenarios {
  with_files(dawn_cues.utf8_lossy(), dawn_timeline.utf8_lossy(), () => {
    expect run_command("cues timeline --fps 2") == CommandResult { stdout: dawn_sheet.utf8_lossy() }
  })
}

const dusk_cues: [u8] = embed "../examples/dusk.cues"
const dusk_timeline: [u8] = embed "../examples/dusk.timeline"
const dusk_sheet: [u8] = embed "../examples/dusk.csv"

test "README.md's example of split times, a channel's own time and follow-ons" with scenarios {
  with_files(dusk_cues.utf8_lossy(), dusk_timeline.utf8_lossy(), () => {
    expect run_command("cues timeline --fps 1") == CommandResult { stdout: dusk_sheet.utf8_lossy() }
  })
}

test "a mistake is reported with its file and line, and no frames are printed" with scenarios {
  with_files(overlapping_cues, "0 go up\n9 go out", () => {
    expect_mistake("timeline:2: the cue file has no cue 'out'")

    write_file("cues", "channels 1\ncue up\n2 @ 0")
    expect_mistake("cues:3: no channel '2' is declared above")
  })
}

test "a timeline whose lines end with CR alone isn't taken for one long comment" with scenarios {
  with_files(overlapping_cues, "# Act one.\r0 go up\r", () => {
    expect_mistake("timeline:1: lines must end with LF or CR LF")
  })
}

test "a firing isn't lost in a comment that ends with a word processor's line break"
    with scenarios {
  with_files(overlapping_cues, "# Act one.\u{b}0 go up\n", () => {
    expect_mistake("timeline:1: lines must end with LF or CR LF")
  })
}

const comment_help =
  "'#' can't be part of a word: put a space before a comment's '#', and one after it"

test "a cue named with a '#' doesn't lose its delay and its fade" with scenarios {
  with_files("channels a\ncue LX#1 delay 1 fade 3\na @ 100%", "0 go LX#1", () => {
    expect_mistake("cues:2: {comment_help}")
  })
}

test "a '#' before a word doesn't swallow the rest of the line" with scenarios {
  with_files("channels 1\ncue LX #1 fade 3\n  1 @ 100%\n", "0 go LX #1\n", () => {
    expect_mistake("cues:2: {comment_help}")

    write_file("cues", "channels 1 2\ncurve #2\n  0 -> 0\n  100% -> 0\n")
    expect_mistake("cues:2: {comment_help}")

    write_file("cues", "channels 1\ncue storm\n  1 @ 100%\n")
    write_file("timeline", "# Act one\n0 go storm #2\n")
    expect_mistake("timeline:2: {comment_help}")
  })
}

test "a '#' that stands alone or begins its line makes a comment, which may have more"
    with scenarios {
  cues = "#rig\nchannels Frame frames #\ncue frame fade 2 # was LX #1\n"
    + "  #Frame @ 100%\n  frames @ 1000\t#\tlow\n"
  with_files(cues, "## Act one\n#0 go missing\n0 go frame # slow\n", () => {
    expect_rows("--fps 1", [
      "frame,seconds,Frame,frames",
      "0,0.000,0,0",
      "1,1.000,0,500",
      "2,2.000,0,1000",
    ])
  })
}

test "a range of numbers has a channel that was declared late" with scenarios {
  with_files(
    "channels 1 2 3 5 6\nchannels 4\ncue full fade 2\n  1-6 @ 100%\n",
    "0 go full\n",
    () => {
      expect_rows("--fps 1", [
        "frame,seconds,1,2,3,5,6,4",
        "0,0.000,0,0,0,0,0,0",
        "1,1.000,32767,32767,32767,32767,32767,32767",
        "2,2.000,65535,65535,65535,65535,65535,65535",
      ])
    },
  )
}

test "a range of numbers goes by value, and any other by declaration" with scenarios {
  cues = """
    channels 1 2 101 house 3 1.5 10 4 07 7
    cue a
      1-4 @ 1000
    cue b
      101-house @ 2000
      7-10 @ 3000
    """
  with_files(cues, "0 go a\n1 go b\n", () => {
    expect_rows("--fps 1", [
      "frame,seconds,1,2,101,house,3,1.5,10,4,07,7",
      "0,0.000,1000,1000,0,0,1000,0,0,1000,0,0",
      "1,1.000,1000,1000,2000,2000,1000,0,3000,1000,3000,3000",
    ])
  })
}

test "a submaster's and a curve's ranges go by number too" with scenarios {
  cues = """
    channels 3 lamp 2 1
    sub wash
      1-3 @ 40000
      lamp @ 20000
    curve 2-3
      0 -> 0
      100% -> 0
    """
  with_files(cues, "0 sub wash @ 100%\n", () => {
    expect_rows("--fps 1", ["frame,seconds,3,lamp,2,1", "0,0.000,0,20000,0,40000"])
  })
}

test "a range of numbers can't fall, even if they were declared that way" with scenarios {
  with_files("channels 3 2 1\ncue full\n  3-1 @ 100%\n", "0 go full\n", () => {
    expect_mistake("cues:3: the range '3-1' runs backward")
  })
}

test "a channel can't take a fixed column's name" with scenarios {
  with_files("channels 1 2\nchannels door frame\ncue up\n  1 @ 100%\n", "0 go up\n", () => {
    expect_mistake("cues:2: 'frame' can't name a channel: the sheet already has that column")

    write_file("cues", "channels seconds\ncue up\n")
    expect_mistake("cues:1: 'seconds' can't name a channel: the sheet already has that column")
  })
}

test "cues and submasters may have those names, and channels may have similar ones" with scenarios {
  cues = "channels Seconds frames\ncue seconds\nframes @ 5\nsub frame\nSeconds @ 7\nsub seconds"
  with_files(cues, "0 go seconds\n0 sub frame @ 100%", () => {
    expect_rows("", ["frame,seconds,Seconds,frames", "0,0.000,7,5"])
  })
}

test "a missing file or a wrong option exits with 2" with scenarios {
  with_files(overlapping_cues, "", () => {
    expect run_command("cues x")
      == CommandResult { exit_code: 2, stderr: "cuefade: \"x\": no such file or folder\n" }
    expect run_command("cues").exit_code == 2
    expect run_command("cues timeline --fps 0").exit_code == 2
    expect run_command("cues timeline --fps 1001").exit_code == 2
    expect run_command("--help").stdout.contains("usage")
  })
}

test "a reader that goes away ends the tool with 141" with scenarios {
  with_files(overlapping_cues, "0 go up", () => {
    process = start_command("cues timeline")
    process.close_output()
    expect process.wait_for_exit(1m) == 141
  })
}

fn expect_wrong_list(list: Str, problem: Str) {
  expect run_command("cues timeline --channels={list}")
    == CommandResult { exit_code: 2, stderr: "cuefade: --channels: {problem}\n" }
}

test "--channels works with the other options, as in README.md" with scenarios {
  with_files(dawn_cues.utf8_lossy(), dawn_timeline.utf8_lossy(), () => {
    expect_rows("--fps 2 --from 1.5 --to 3 --channels lamp,2", [
      "frame,seconds,lamp,2",
      "3,1.500,0,22500",
      "4,2.000,65535,16250",
      "5,2.500,65535,10000",
      "6,3.000,16384,10000",
    ])
    expect run_command("--help").stdout.contains("--channels LIST")
  })
}

const scattered_cues = """
  channels 10 2 house 07 1
  cue up fade 1
    10 @ 1000
    2 @ 200
    house @ 5
    07 @ 707
    1 @ 100
  channels 7 3
  cue more fade 1
    7 @ 700
    3 @ 300
  """

test "a listed range of numbers goes by value, and any other by declaration" with scenarios {
  with_files(scattered_cues, "0 go up\n0 go more\n", () => {
    expect_rows("--fps 1 --channels 2-10,house", [
      "frame,seconds,2,3,07,7,10,house",
      "0,0.000,0,0,0,0,0,0",
      "1,1.000,200,300,707,700,1000,5",
    ])
    expect_rows("--channels 3,house-7,10 --fps 1", [
      "frame,seconds,3,house,07,1,7,10",
      "0,0.000,0,0,0,0,0,0",
      "1,1.000,300,5,707,100,700,1000",
    ])
  })
}

test "a channel that's listed twice has one column, where it first comes" with scenarios {
  with_files(scattered_cues, "0 go up\n0 go more\n", () => {
    expect_rows("--from 1 --channels 2,2", ["frame,seconds,2", "44,1.000,200"])
    expect_rows("--from 1 --channels 7,2-10,3", [
      "frame,seconds,7,2,3,07,10", "44,1.000,700,200,300,707,1000",
    ])
  })
}

test "the sheet ends with the whole show, though the chosen channels rest sooner" with scenarios {
  cues = """
    channels sun lamp
    cue day fade 1 follow 2 night
      sun lamp @ 40000
    cue night delay 0/1 fade 9/2
      sun @ 0
    """
  with_files(cues, "0 go day\n", () => {
    expect_rows("--fps 1 --channels lamp", [
      "frame,seconds,lamp",
      "0,0.000,0",
      "1,1.000,40000",
      "2,2.000,40000",
      "3,3.000,40000",
      "4,4.000,40000",
      "5,5.000,40000",
    ])
  })
}

const lamp_cues = "channels 1 2 3 lamp\ncue up fade 1\n  1-3 @ 100%\n"

test "a wrong list exits with 2, and quotes its first wrong item" with scenarios {
  with_files(lamp_cues, "0 go up\n", () => {
    expect_wrong_list("1,Lamp,9", "'Lamp' isn't a declared channel")
    expect_wrong_list("1,1,frame", "'frame' isn't a declared channel")
    expect_wrong_list("lamp,3-1", "'3-1' runs backward")
    expect_wrong_list("lamp-3,,9", "'lamp-3' runs backward")
    expect_wrong_list("1-9", "'1-9' has an end, '9', that isn't a declared channel")
    expect_wrong_list("1-", "'1-' has an end, '', that isn't a declared channel")
    expect_wrong_list("1-2-3", "'1-2-3' has an end, '2-3', that isn't a declared channel")
    for list in ["1,,2", "1,", ",1", ""] {
      expect_wrong_list(list, "'' is empty: expected a channel or a range")
    }

    expect run_command("cues timeline --channels -lamp") == CommandResult {
      exit_code: 2,
      stderr: "cuefade: --channels: '-lamp' has an end, '', that isn't a declared channel\n",
    }
  })
}

test "a mistake in either file is reported before a wrong list" with scenarios {
  arguments = each("--channels 1,moon", "--channels=", "--channels -lamp", "--channels 1")
  with_files(lamp_cues, "0 go up\n1 go down\n", () => {
    expect_mistake("timeline:2: the cue file has no cue 'down'", arguments)

    write_file("cues", "{lamp_cues}2 @ 0")
    expect_mistake("cues:4: channel '2' already has a level here", arguments)
  })
}

const zero_help = "the line has a zero byte (U+0000), so the file may be damaged"

test "a file that's filled with zeros from inside a comment is refused" with scenarios {
  zeros = "\u{0}".repeat(each(4, 16, 4096))
  with_files("channels 1\ncue a\n1 @ 50\n", "# act one{zeros}", () => {
    expect_mistake("timeline:1: {zero_help}")

    write_file("cues", "channels 1 2\ncue a\n1 @ 50\n2 @ 60 # warm{zeros}")
    write_file("timeline", "0 go a\n")
    expect_mistake("cues:4: {zero_help}")
  })
}

test "a name with a character that can't be seen is refused at its heading" with scenarios {
  with_files("channels 1\ncue a\n1 @ 50\ncue a\u{a0}\n1 @ 60\n", "0 go a\n", () => {
    expect_mistake("cues:4: a name can't have the invisible or control character U+00A0")

    write_file("cues", "channels 1\ncue a\n1 @ 50\nsub wa\u{200b}sh\n1 @ 60\n")
    expect_mistake("cues:4: a name can't have the invisible or control character U+200B")
  })
}

test "the two spellings of an accented letter make different names" with scenarios {
  cues = "channels 1\ncue caf\u{e9}\n1 @ 10\ncue cafe\u{301}\n1 @ 20\n"
  with_files(cues, "0 go cafe\u{301}\n1 go caf\u{e9}\n", () => {
    expect_rows("--fps 1", ["frame,seconds,1", "0,0.000,20", "1,1.000,10"])
  })
}

test "invisible characters at the start of a line are indentation" with scenarios {
  cues = "\u{200e}# rig\nchannels 1\n \u{ad}\t\u{2067}# dawn\n\u{200f}cue אור fade 2\n"
    + "\u{a0}\u{a0}1 @ 1000\n\u{61c}\u{fe0f}\n"
  with_files(cues, "\u{200f}# act one\n0 go אור\n\u{202b}#1 go אור\n", () => {
    expect_rows("--fps 1", ["frame,seconds,1", "0,0.000,0", "1,1.000,500", "2,2.000,1000"])
  })
}

test "two timelines that each begin with a byte-order mark can be joined" with scenarios {
  cues = "channels 1\ncue a\n1 @ 50\ncue b\n1 @ 70\n"
  with_files(cues, "\u{feff}0 go a\r\n\u{feff}2 go b\r\n", () => {
    expect_rows("--fps 1", ["frame,seconds,1", "0,0.000,50", "1,1.000,50", "2,2.000,70"])
  })
}

test "chosen channels keep their submasters and curves, and wait for the others" with scenarios {
  cues = "channels 1 2 3\ncue a fade 2\n1 3 @ 20000\n2 @ 100% delay 1/0 fade 3\n"
    + "sub wash\n2-3 @ 30000\ncurve 3\n0 -> 0\n40000 -> 20000\n100% -> 100%\n"
  with_files(cues, "0 go a\n1 sub wash @ 100%\n2 sub wash @ 0\n", () => {
    expect_rows("--fps 1 --channels 3,1,3", [
      "frame,seconds,3,1",
      "0,0.000,0,0",
      "1,1.000,15000,10000",
      "2,2.000,10000,20000",
      "3,3.000,10000,20000",
      "4,4.000,10000,20000",
    ])
  })
}
