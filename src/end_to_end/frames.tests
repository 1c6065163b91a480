// Which frames the command prints.
import server/scenarios { CommandResult, run_command, start_command }
import ../main { expect_rows, overlapping_cues, with_files }

test "there are 44 frames a second by default, with times cut off at the millisecond"
    with scenarios {
  with_files("channels a\ncue x fade 0.1\n  a @ 4400\n", "0 go x\n", () => {
    expect_rows("", [
      "frame,seconds,a",
      "0,0.000,0",
      "1,0.022,1000",
      "2,0.045,2000",
      "3,0.068,3000",
      "4,0.090,4000",
      "5,0.113,4400",
    ])
  })
}

test "the last frame is the first on which everything has landed" with scenarios {
  with_files("channels a\ncue x fade 0.05\na @ 1100", "0 go x", () => {
    expect_rows("", ["frame,seconds,a", "0,0.000,0", "1,0.022,500", "2,0.045,1000", "3,0.068,1100"])
  })
}

test "an empty timeline gives one dark frame" with scenarios {
  with_files(overlapping_cues, "", () => expect_rows("", ["frame,seconds,1,2", "0,0.000,0,0"]))
}

test "a cue with no channels lasts through its up delay, and any other through those it uses"
    with scenarios {
  cue = each("delay 1/9 fade 9", "delay 1/0", "delay 1/9\na @ 0", "delay 9\na @ 0 delay 1")
  with_files("channels a\ncue x {cue}", "0 go x", () => {
    expect_rows("--fps 1", ["frame,seconds,a", "0,0.000,0", "1,1.000,0"])
  })
}

test "the delay of a cue with no channels counts from its firing" with scenarios {
  with_files("channels 1\ncue wait delay 2/9 fade 9\n", "1 go wait\n", () => {
    expect_rows("--fps 1", ["frame,seconds,1", "0,0.000,0", "1,1.000,0", "2,2.000,0", "3,3.000,0"])
  })
}

test "--from and --to choose the frames" with scenarios {
  with_files(overlapping_cues, "0 go up\n0.5 go down", () => {
    header = "frame,seconds,1,2"
    expect_rows("--fps 2 --from 0.6 --to 1.5", [header, "2,1.000,750,2000", "3,1.500,0,3000"])
    expect_rows("--fps 2 --from 2 --to 2.1", [header, "4,2.000,0,4000", "5,2.500,0,4000"])
    expect_rows("--fps 2 --from 60", [header, "120,60.000,0,4000"])
    expect_rows("--from 0.022 --to 0.022", [header, "1,0.022,45,45"])
    expect run_command("cues timeline --from 2 --to 1")
      == CommandResult { exit_code: 2, stderr: "cuefade: --from is after --to (see --help)\n" }
    expect run_command("cues timeline --to soon").exit_code == 2
  })
}

test "the longest fade lands on its exact frame" with scenarios {
  with_files("channels a\ncue x fade 1000000000000\na @ 100%", "0 go x", () => {
    expect_rows("--fps 1000 --from 999999999999.999", [
      "frame,seconds,a",
      "999999999999999,999999999999.999,65534",
      "1000000000000000,1000000000000.000,65535",
    ])
  })
}

test "the latest firing, delay and fade don't overflow together" with scenarios {
  most = "1000000000000"
  with_files("channels a\ncue x delay {most} fade {most}\na @ 100%", "{most} go x", () => {
    expect_rows("--fps 1000 --to 0", ["frame,seconds,a", "0,0.000,0"])
    process = start_command("cues timeline --fps 1000")
    process.close_output()
    expect process.wait_for_exit(1m) == 141
  })
}
