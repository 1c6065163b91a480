// Which channels a range stands for, and which ones --channels prints.
import server/scenarios { CommandResult, run_command, write_file }
import ../main { expect_mistake, expect_rows, with_files }

const scattered_cues = """
  channels 10 2 house 07 1
  cue up fade 1
    10 @ 1000
    2 @ 200
    house @ 5
    07 @ 707
    1 @ 100
  channels 7 3
  cue more fade 1
    7 @ 700
    3 @ 300
  """

const lamp_cues = "channels 1 2 3 lamp\ncue up fade 1\n  1-3 @ 100%\n"

fn expect_wrong_list(list: Str, problem: Str) {
  expect run_command("cues timeline --channels={list}")
    == CommandResult { exit_code: 2, stderr: "cuefade: --channels: {problem}\n" }
}

// Ranges in the cue file

test "a range of numbers has a channel that was declared late" with scenarios {
  with_files(
    "channels 1 2 3 5 6\nchannels 4\ncue full fade 2\n  1-6 @ 100%\n",
    "0 go full\n",
    () => {
      expect_rows("--fps 1", [
        "frame,seconds,1,2,3,5,6,4",
        "0,0.000,0,0,0,0,0,0",
        "1,1.000,32767,32767,32767,32767,32767,32767",
        "2,2.000,65535,65535,65535,65535,65535,65535",
      ])
    },
  )
}

test "a range of numbers goes by value, and any other by declaration" with scenarios {
  cues = """
    channels 1 2 101 house 3 1.5 10 4 07 7
    cue a
      1-4 @ 1000
    cue b
      101-house @ 2000
      7-10 @ 3000
    """
  with_files(cues, "0 go a\n1 go b\n", () => {
    expect_rows("--fps 1", [
      "frame,seconds,1,2,101,house,3,1.5,10,4,07,7",
      "0,0.000,1000,1000,0,0,1000,0,0,1000,0,0",
      "1,1.000,1000,1000,2000,2000,1000,0,3000,1000,3000,3000",
    ])
  })
}

test "a submaster's and a curve's ranges go by number too" with scenarios {
  cues = """
    channels 3 lamp 2 1
    sub wash
      1-3 @ 40000
      lamp @ 20000
    curve 2-3
      0 -> 0
      100% -> 0
    """
  with_files(cues, "0 sub wash @ 100%\n", () => {
    expect_rows("--fps 1", ["frame,seconds,3,lamp,2,1", "0,0.000,0,20000,0,40000"])
  })
}

test "a range of numbers can't fall, even if they were declared that way" with scenarios {
  with_files("channels 3 2 1\ncue full\n  3-1 @ 100%\n", "0 go full\n", () => {
    expect_mistake("cues:3: the range '3-1' runs backward")
  })
}

// Choosing channels

test "a listed range of numbers goes by value, and any other by declaration" with scenarios {
  with_files(scattered_cues, "0 go up\n0 go more\n", () => {
    expect_rows("--fps 1 --channels 2-10,house", [
      "frame,seconds,2,3,07,7,10,house",
      "0,0.000,0,0,0,0,0,0",
      "1,1.000,200,300,707,700,1000,5",
    ])
    expect_rows("--channels 3,house-7,10 --fps 1", [
      "frame,seconds,3,house,07,1,7,10",
      "0,0.000,0,0,0,0,0,0",
      "1,1.000,300,5,707,100,700,1000",
    ])
  })
}

test "a channel that's listed twice has one column, where it first comes" with scenarios {
  with_files(scattered_cues, "0 go up\n0 go more\n", () => {
    expect_rows("--from 1 --channels 2,2", ["frame,seconds,2", "44,1.000,200"])
    expect_rows("--from 1 --channels 7,2-10,3", [
      "frame,seconds,7,2,3,07,10", "44,1.000,700,200,300,707,1000",
    ])
  })
}

test "the last of two lists is used" with scenarios {
  cues = "channels 1 2\ncue up fade 2\n  1 @ 100%\nsub up\n  2 @ 50%\n"
  with_files(cues, "\u{200f}\u{c}0 go up\n1 sub up @ 100%\n", () => {
    expect_rows("--fps 2 --from 60 --channels 1 --channels 2,1", [
      "frame,seconds,2,1", "120,60.000,32768,65535",
    ])
  })
}

test "the sheet ends with the whole show, though the chosen channels rest sooner" with scenarios {
  cues = """
    channels sun lamp
    cue day fade 1 follow 2 night
      sun lamp @ 40000
    cue night delay 0/1 fade 9/2
      sun @ 0
    """
  with_files(cues, "0 go day\n", () => {
    expect_rows("--fps 1 --channels lamp", [
      "frame,seconds,lamp",
      "0,0.000,0",
      "1,1.000,40000",
      "2,2.000,40000",
      "3,3.000,40000",
      "4,4.000,40000",
      "5,5.000,40000",
    ])
  })
}

test "chosen channels keep their submasters and curves, and wait for the others" with scenarios {
  cues = "channels 1 2 3\ncue a fade 2\n1 3 @ 20000\n2 @ 100% delay 1/0 fade 3\n"
    + "sub wash\n2-3 @ 30000\ncurve 3\n0 -> 0\n40000 -> 20000\n100% -> 100%\n"
  with_files(cues, "0 go a\n1 sub wash @ 100%\n2 sub wash @ 0\n", () => {
    expect_rows("--fps 1 --channels 3,1,3", [
      "frame,seconds,3,1",
      "0,0.000,0,0",
      "1,1.000,15000,10000",
      "2,2.000,10000,20000",
      "3,3.000,10000,20000",
      "4,4.000,10000,20000",
    ])
  })
}

test "a wrong list exits with 2, and quotes its first wrong item" with scenarios {
  with_files(lamp_cues, "0 go up\n", () => {
    expect_wrong_list("1,Lamp,9", "'Lamp' isn't a declared channel")
    expect_wrong_list("1,1,frame", "'frame' isn't a declared channel")
    expect_wrong_list("lamp,3-1", "'3-1' runs backward")
    expect_wrong_list("lamp-3,,9", "'lamp-3' runs backward")
    expect_wrong_list("1-9", "'1-9' has an end, '9', that isn't a declared channel")
    expect_wrong_list("1-", "'1-' has an end, '', that isn't a declared channel")
    expect_wrong_list("1-2-3", "'1-2-3' has an end, '2-3', that isn't a declared channel")
    for list in ["1,,2", "1,", ",1", ""] {
      expect_wrong_list(list, "'' is empty: expected a channel or a range")
    }

    expect run_command("cues timeline --channels -lamp") == CommandResult {
      exit_code: 2,
      stderr: "cuefade: --channels: '-lamp' has an end, '', that isn't a declared channel\n",
    }
  })
}

test "a mistake in either file is reported before a wrong list" with scenarios {
  arguments = each("--channels 1,moon", "--channels=", "--channels -lamp", "--channels 1")
  with_files(lamp_cues, "0 go up\n1 go down\n", () => {
    expect_mistake("timeline:2: the cue file has no cue 'down'", arguments)

    write_file("cues", "{lamp_cues}2 @ 0")
    expect_mistake("cues:4: channel '2' already has a level here", arguments)
  })
}
