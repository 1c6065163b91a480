// How cues, submasters and curves make up the levels that the command prints.
import server/scenarios { write_file }
import ../main { expect_rows, overlapping_cues, with_files }

// Takeovers

test "a cue takes over between two frames" with scenarios {
  with_files(overlapping_cues, "0 go up\n0.5 go down", () => {
    expect_rows("--fps 2", [
      "frame,seconds,1,2",
      "0,0.000,0,0",
      "1,0.500,1000,1000",
      "2,1.000,750,2000",
      "3,1.500,0,3000",
      "4,2.000,0,4000",
    ])
  })
}

test "a cue in its delay survives a later cue" with scenarios {
  cues = "channels a\ncue late delay 2\na @ 900\ncue out\na @ 0"
  with_files(cues, "0 go late\n1 go out", () => {
    expect_rows("--fps 1", ["frame,seconds,a", "0,0.000,0", "1,1.000,0", "2,2.000,900"])
  })
}

test "a waiting cue takes over in the middle of a later cue's fade" with scenarios {
  cues = """
    channels 1 2
    cue up fade 4
      1-2 @ 40000
    cue late delay 2.5 fade 1
      1 @ 0
    cue half fade 2
      1 @ 30000
    """
  with_files(cues, "0 go up\n0 go late\n1 go half\n", () => {
    expect_rows("--fps 1", [
      "frame,seconds,1,2",
      "0,0.000,0,0",
      "1,1.000,10000,10000",
      "2,2.000,20000,20000",
      "3,3.000,12500,30000",
      "4,4.000,0,40000",
    ])
  })
}

test "two simultaneous cues can snap to black and fade up" with scenarios {
  cues = "channels a\ncue on\na @ 900\ncue black\na @ 0\ncue up fade 2\na @ 600"
  with_files(cues, "0 go on\n1 go black\n1 go up", () => {
    expect_rows("--fps 1", [
      "frame,seconds,a",
      "0,0.000,900",
      "1,1.000,0",
      "2,2.000,300",
      "3,3.000,600",
    ])
  })
}

test "firing a running cue again starts its whole fade afresh" with scenarios {
  cues = "channels a\ncue on\na @ 900\ncue black\na @ 0\ncue up fade 2\na @ 600"
  with_files(cues, "0 go on\n1 go black\n1 go up\n2 go up\n", () => {
    expect_rows("--fps 1", [
      "frame,seconds,a", "0,0.000,900", "1,1.000,0", "2,2.000,300", "3,3.000,450", "4,4.000,600",
    ])
  })
}

test "each takeover starts from a whole level, which adds up as README.md says" with scenarios {
  each_second = List.filled_by(600, second => "{second} go slow\n").join("")
  each_tenth = List.filled_by(6000, tenth => "{tenth / 10}.{tenth % 10} go slow\n").join("")
  with_files("channels a\ncue slow fade 10800\na @ 100%", each_second, () => {
    expect_rows("--fps 1 --from 600 --to 600", ["frame,seconds,a", "600,600.000,3123"])

    write_file("timeline", each_tenth)
    expect_rows("--fps 1 --from 600 --to 600", ["frame,seconds,a", "600,600.000,0"])
  })
}

// Submasters and curves

test "a submaster wins while it's higher, and the cue runs on underneath" with scenarios {
  cues = "{overlapping_cues}\nsub wash\n1 @ 5000"
  with_files(cues, "0 go up\n0 sub wash @ 50%\n1 sub wash @ 0 fade 1.5", () => {
    expect_rows("--fps 2", [
      "frame,seconds,1,2",
      "0,0.000,2500,0",
      "1,0.500,2500,1000",
      "2,1.000,2500,2000",
      "3,1.500,3000,3000",
      "4,2.000,4000,4000",
      "5,2.500,4000,4000",
    ])
  })
}

test "the curve comes after the highest level is chosen, and takeovers don't see it"
    with scenarios {
  cues = "{overlapping_cues}\nsub wash\n1 @ 500\ncurve 1\n0 -> 100%\n100% -> 0"
  with_files(cues, "0 go up\n0.5 go down\n0 sub wash @ 100%", () => {
    expect_rows("--fps 2", [
      "frame,seconds,1,2",
      "0,0.000,65035,0",
      "1,0.500,64535,1000",
      "2,1.000,64785,2000",
      "3,1.500,65035,3000",
      "4,2.000,65035,4000",
    ])
  })
}

test "a moving slider turns back from where it is, under another submaster and two curves"
    with scenarios {
  cues = """
    channels 1 2
    sub wash
      1-2 @ 100%
    sub low
      1 @ 15000
    curve
      0 -> 1000
      40000 -> 41000
      100% -> 100%
    curve 2
      0 -> 100%
      100% -> 0
    """
  with_files(cues, "0 sub wash @ 40000 fade 4\n2 sub wash @ 0 fade 2\n3 sub low @ 100%\n", () => {
    expect_rows("--fps 1", [
      "frame,seconds,1,2",
      "0,0.000,1000,65535",
      "1,1.000,11000,55535",
      "2,2.000,21000,45535",
      "3,3.000,16000,55535",
      "4,4.000,16000,65535",
    ])
  })
}
