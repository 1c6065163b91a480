// These tests run the real main on a simulated machine. Here are README.md's examples, the exit
// codes, and the helpers for end_to_end/, which has a file for each of the other topics.
import server/scenarios { CommandResult, run_command, start_command, write_file }

pub const overlapping_cues = """
  channels 1 2
  cue up fade 2
    1-2 @ 4000
  cue down delay 0.25 fade 0.5
    1 @ 0
  """

const dawn_cues: [u8] = embed "../examples/dawn.cues"
const dawn_timeline: [u8] = embed "../examples/dawn.timeline"
const dawn_sheet: [u8] = embed "../examples/dawn.csv"

const dusk_cues: [u8] = embed "../examples/dusk.cues"
const dusk_timeline: [u8] = embed "../examples/dusk.timeline"
const dusk_sheet: [u8] = embed "../examples/dusk.csv"

// Runs a test's commands on a machine that has the files `cues` and `timeline`.
pub fn with_files(cues: Str, timeline: Str, scene: fn()) {
  scenarios.run(main, autostart: false, files: [("cues", cues), ("timeline", timeline)], scene)
}

pub fn expect_rows(arguments: Str, rows: [Str]) {
  expect run_command("cues timeline {arguments}")
    == CommandResult { stdout: rows.join("\n") + "\n" }
}

pub fn expect_mistake(message: Str, arguments: Str = "") {
  expect run_command("cues timeline {arguments}")
    == CommandResult { exit_code: 1, stderr: "cuefade: {message}\n" }
}

// README.md's examples

test "the first example in README.md, which has every kind of line" with scenarios {
  with_files(dawn_cues.utf8_lossy(), dawn_timeline.utf8_lossy(), () => {
    expect run_command("cues timeline --fps 2") == CommandResult { stdout: dawn_sheet.utf8_lossy() }
  })
}

test "README.md's example of split times, a channel's own time and follow-ons" with scenarios {
  with_files(dusk_cues.utf8_lossy(), dusk_timeline.utf8_lossy(), () => {
    expect run_command("cues timeline --fps 1") == CommandResult { stdout: dusk_sheet.utf8_lossy() }
  })
}

test "--channels works with the other options, as in README.md" with scenarios {
  with_files(dawn_cues.utf8_lossy(), dawn_timeline.utf8_lossy(), () => {
    expect_rows("--fps 2 --from 1.5 --to 3 --channels lamp,2", [
      "frame,seconds,lamp,2",
      "3,1.500,0,22500",
      "4,2.000,65535,16250",
      "5,2.500,65535,10000",
      "6,3.000,16384,10000",
    ])
    expect run_command("--help").stdout.contains("--channels LIST")
  })
}

// Exit codes

test "a missing file or a wrong option exits with 2" with scenarios {
  with_files(overlapping_cues, "", () => {
    expect run_command("cues x")
      == CommandResult { exit_code: 2, stderr: "cuefade: \"x\": no such file or folder\n" }
    expect run_command("cues").exit_code == 2
    expect run_command("cues timeline --fps 0").exit_code == 2
    expect run_command("cues timeline --fps 1001").exit_code == 2
    expect run_command("--help").stdout.contains("usage")
  })
}

test "a file that isn't UTF-8 exits with 2, even if it has a zero byte" with scenarios {
  with_files(overlapping_cues, "", () => {
    write_file("timeline", [0, '\n', 0xff])
    ended = run_command("cues timeline")
    expect ended.exit_code == 2 and ended.stdout == ""
  })
}

test "a reader that goes away ends the tool with 141" with scenarios {
  with_files(overlapping_cues, "0 go up", () => {
    process = start_command("cues timeline")
    process.close_output()
    expect process.wait_for_exit(1m) == 141
  })
}
