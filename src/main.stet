// cuefade CUES TIMELINE
//
// Both files are read and checked in full before the first frame is printed.
import cli
import io
import system
import ./channel_list
import ./columns
import ./cue_file
import ./sheet
import ./syntax { Mistake }
import ./timeline_file
import ./timing { FrameRate, Millis }

// Prints every lighting channel's 16-bit level for every frame of a show, as CSV.
data Options {
  cues: cli.File,          // the channels, cues, submasters and curves
  timeline: cli.File,      // when cues are fired and sliders are moved
  fps: FrameRate = 44,     // frames a second
  from: Seconds?,          // start at this time
  to: Seconds?,            // stop at this time, and not when the last fade lands
  channels: cli.AnyText?,  // print only these channels and ranges, in this order, as in lamp,1-6,12
} where to is none or (from?.millis else 0) <= (to?.millis else 0), "--from is after --to"

Options is cli.Cli {
  cues as "CUES",
  timeline as "TIMELINE",
  from as "--from SECONDS",
  to as "--to SECONDS",
  channels as "--channels LIST"
}

data Seconds { millis: Millis }

Seconds is Shown {
  fn text(self) -> Text { "{@millis / 1000}.{(@millis % 1000).zero_pad(3)}" }
}

Seconds is FromText {
  misfit = "must be a time in seconds, such as 90 or 2.125"
  fn read(text: Str) -> Seconds? {
    claim result?.millis == syntax.parse_seconds(text)

    Seconds { millis: try syntax.parse_seconds(text) }
  }
}

// The ways that a run can fail. Each one holds the message for the user.
type Failure = mistake(Text) | wrong_option(Text) | read_failed(Text) | write_failed(Text)

fn read(file: cli.File) -> Text {
  io.read_text(file.path()) catch e { fail Failure.read_failed("{e}") }
}

fn mistake_in(file: cli.File, mistake: Mistake) -> Failure {
  :mistake("{file.text()}:{mistake.line}: {mistake.message}")
}

fn lost_output(error: io.Error) -> Failure {
  :write_failed("the output is incomplete: {error.text()}")
}

fn run(options: Options) {
  // Nothing is printed until both files have been read without a mistake.
  claim before io.with_stdout(_) { cue_file.parse returned _ and timeline_file.parse returned _ }
  claim never uses Stdout except [io.with_stdout]
  claim if succeeds { sheet.write.calls.size == 1 }

  // The sheet is of what the files say, and has the frames that were asked for.
  claim before sheet.write(shown, played, asked, _, _) {
    (any cue_file.parse(_) returned parsed { identical(parsed, shown) })
      and (any timeline_file.parse(_, _) returned parsed { parsed == played })
      and asked.rate == options.fps
      and asked.from == (options.from?.millis else 0)
      and asked.to == options.to?.millis
  }

  // The list is checked after both files, and the sheet has the channels that it gave.
  claim before channel_list.parse(list, listed_from) {
    (any cue_file.parse(_) returned parsed { identical(parsed, listed_from) })
      and timeline_file.parse returned _
      and options.channels is some(given)
      and list == given.text()
  }

  claim before io.with_stdout(_) { options.channels is none or channel_list.parse returned _ }
  claim before sheet.write(shown, _, _, chosen, _) {
    if options.channels is none {
      chosen == columns.all_channels(shown)
    } else {
      any channel_list.parse(_, _) returned parsed { parsed == chosen }
    }
  }

  // No two columns have the same name, whatever was chosen.
  claim before sheet.write(shown, _, _, chosen, _) {
    columns.column_names(shown, chosen).all_distinct(name => name)
  }

  cue_text = read(options.cues)
  timeline_text = read(options.timeline)
  show = cue_file.parse(cue_text) catch e { fail mistake_in(options.cues, e) }
  timeline = timeline_file.parse(timeline_text, show) catch e {
    fail mistake_in(options.timeline, e)
  }

  chosen = match options.channels {
    none => columns.all_channels(show)
    some(list) => channel_list.parse(list.text(), show) catch e {
      fail Failure.wrong_option("--channels: {e.message()}")
    }
  }

  frames = sheet.Frames {
    rate: options.fps,
    from: options.from?.millis else 0,
    to: options.to?.millis,
  }

  io.with_stdout(add => sheet.write(show, timeline, frames, chosen, add)) catch e {
    fail lost_output(e)
  }
}

// Prints the message on standard error, with any control characters escaped, and returns the code.
fn report_error(exit_code: u8, message: Str) -> u8 {
  io.report(exit_code, "cuefade: {system.unquoted_line(message)}")
}

fn Failure.report(self) -> u8 {
  match self {
    :mistake(message) => report_error(1, message)
    :wrong_option(message) | :read_failed(message) => report_error(2, message)
    :write_failed(message) => report_error(3, message)
  }
}

// The library's own way to print the help can't report that it was lost.
fn print_help(lines: [LogLine]) -> u8 {
  io.with_stdout(add => for line in lines { add("{line}\n") }) catch e {
    return lost_output(e).report()
  }

  0
}

fn main() -> u8 {
  options = cli.read<Options>("cuefade", prints_help: false) catch e {
    return if e.reason is :help { print_help(e.help) } else { cli.report(e) }
  }

  run(options) catch failure { return failure.report() }

  0
}
