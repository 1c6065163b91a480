// Compares whole sheets with a slow model, which is written from SPEC.md and README.md and shares
// no code with the program. The model keeps no state: it looks back through the timeline for each
// level.
import ./columns
import ./cue_file
import ./syntax
import ./timeline_file

// A show has only a few times, so that fades often overlap and start together. These lengths are
// for the shows that are printed whole.
table Time | millis: Int {
  zero     | 0
  instant  | 1
  short    | 100
  twice    | 200
  odd      | 333
  second   | 1000
}

table Rate | fps: FrameRate {
  slow     | 1
  uneven   | 7
  even     | 10
  dmx      | 44
}

// A show has three channels. Each has a level here, or isn't mentioned.
type Levels = [u16?; 3]

// With no `down`, it's written as a single time.
data Times { up: Time, down: Time? }

// What's written after a channel's level.
data OwnTimes { delay: Times?, fade: Times? }

data ModelCue { delay: Times, fade: Times, levels: Levels, own: [OwnTimes; 3] }

// There are only a few cues, so that the same one is often fired again.
type CueNumber = Int where 0 <= it < 3
type SubNumber = Int where 0 <= it < 2

type Step = go(at: Time, cue: CueNumber) | slide(at: Time, sub: SubNumber, to: u16, fade: Time)
type Steps = List<Step> where it.size <= 12

// A curve with one row between its ends.
data ModelCurve { bottom: u16, knee: Knee, at_knee: u16, top: u16 }
type Knee = Int where 0 < it < 65_535

// A firing, a delay and a fade of this length end at a time that --from can still reach.
type LongMillis = Int where 0 <= it <= timing.max_millis / 3

data Model {
  cues: [ModelCue; 3],
  subs: [Levels; 2],
  curve_for_all: ModelCurve?,
  curve_for_c1: ModelCurve?,
  steps: Steps,
  lengths: [LongMillis; 6],  // Of each Time.
  fps: FrameRate,
}

fn Model.shortened(self, rate: Rate) -> Model {
  var short = Model { ..self, fps: rate.fps }
  for time in Time.all { short.lengths[Int(time)] = time.millis }
  short
}

fn Model.millis(self, time: Time) -> LongMillis { @lengths[Int(time)] }

// A fade of one channel or slider. Its times are in seconds, multiplied by 1000 and by the frame
// rate.
data Move { start: Int, fired: Int, line: Int, up: Int, down: Int, target: Int }

fn Move.rank(self) -> (Int, Int, Int) { (@start, @fired, @line) }

fn Move.length(self, from: Int) -> Int {
  if @target < from { @down } else { @up }
}

fn Model.time(self, time: Time) -> Int { @millis(time) * @fps }

fn Model.cue_moves(self, channel: Int) -> List<Move> {
  var firings = List<(Time, Int, CueNumber)>(), moves = List<Move>()
  for line, step in @steps {
    if step is :go(at, number) { firings.push((at, line, number)) }
  }

  // A firing's delay depends on the moves of those before it.
  for (at, line, number) in firings.sorted_by(firing => (@time(firing.0), firing.1)) {
    cue = @cues[number]
    target = cue.levels[channel] else continue
    delay = cue.own[channel].delay else cue.delay
    fade = cue.own[channel].fade else cue.fade
    (up, down) = (@time(fade.up), @time(fade.down else fade.up))
    undelayed = Move { start: @time(at), fired: @time(at), line, up, down, target }
    wait = if target < taken_from(moves, undelayed) { delay.down else delay.up } else { delay.up }
    moves.push(Move { ..undelayed, start: @time(at) + @time(wait) })
  }

  moves
}

fn Model.slider_moves(self, sub: Int) -> List<Move> {
  var moves = List<Move>()
  for line, step in @steps {
    if step is :slide(at, moved, target, fade) and moved == sub {
      (start, length) = (@time(at), @time(fade))
      moves.push(Move { start, fired: start, line, up: length, down: length, target })
    }
  }

  moves
}

fn taken_from(moves: [Move], taker: Move) -> Int {
  reached(moves.filter(move => move.rank() < taker.rank()), taker.start)
}

fn reached(moves: [Move], now: Int) -> Int {
  latest = moves.filter(move => move.start <= now).max_by(move => move.rank()) else return 0
  from = taken_from(moves, latest)
  if now >= latest.start + latest.length(from) { return latest.target }
  from + Int(i128(latest.target - from) * i128(now - latest.start) / i128(latest.length(from)))
}

fn lands_at(moves: [Move]) -> Int {
  latest = moves.max_by(move => move.rank()) else return 0
  latest.start + latest.length(taken_from(moves, latest))
}

fn nearest(x: F64) -> Int { x.round().to_int() else panic("a level is finite") }

fn ModelCurve.output(self, level: Int) -> Int {
  (low, high, part, whole) = if level <= @knee {
    (F64(@bottom), F64(@at_knee), F64(level), F64(@knee))
  } else {
    (F64(@at_knee), F64(@top), F64(level - @knee), F64(65_535 - @knee))
  }

  nearest(low + (high - low) * part / whole)
}

fn Model.level(self, channel: Int, now: Int) -> Int {
  var level = reached(@cue_moves(channel), now)
  for sub, levels in @subs {
    stored = levels[channel] else continue
    scaled = F64(stored) * F64(reached(@slider_moves(sub), now)) / 65_535.0
    level = max(level, nearest(scaled))
  }

  own = if channel == 1 { @curve_for_c1 } else { none }
  if (own else @curve_for_all) is some(curve) { curve.output(level) } else { level }
}

fn Model.is_over(self, now: Int) -> Bool {
  all_started = @steps.all(step => match step {
    :go(at, cue) if @cues[cue].levels.all(level => level is none) =>
      @time(at) + @time(@cues[cue].delay.up) <= now
    :go(at, _) | :slide(at, _, _, _) => @time(at) <= now
  })

  all_started
    and [0, 1, 2].all(channel => lands_at(@cue_moves(channel)) <= now)
    and [0, 1].all(sub => lands_at(@slider_moves(sub)) <= now)
}

fn seconds(millis: Int) -> Text { "{millis / 1000}.{(millis % 1000).zero_pad(3)}" }

const header = "frame,seconds,c0,c1,c2\n"

fn Model.row(self, frame: Int) -> Text {
  levels = [0, 1, 2].map(channel => "{@level(channel, frame * 1000)}")
  "{frame},{seconds(frame * 1000 / @fps)},{levels.join(",")}\n"
}

fn Model.sheet(self, first: Int = 0) -> Text {
  var text: Text = header, frame = first
  loop {
    text.add(@row(frame))
    if @is_over(frame * 1000) { return text }
    frame += 1
  }
}

// `own_times` has the words that end each channel's line.
fn level_lines(levels: Levels, own_times: List<Text> = ["", "", ""]) -> Text {
  var text = ""
  for channel, mentioned in levels {
    if mentioned is some(level) { text.add("c{channel} @ {level}{own_times[channel]}\n") }
  }

  text
}

fn ModelCurve.rows(self) -> Text { "0 -> {@bottom}\n{@knee} -> {@at_knee}\n65535 -> {@top}\n" }

fn Model.clause(self, keyword: Str, given: Times?) -> Text {
  times = given else return ""
  down = times.down.map(time => "/{seconds(@millis(time))}") else ""
  " {keyword} {seconds(@millis(times.up))}{down}"
}

// `follow_ons` has the words that end each cue's heading.
fn Model.cue_text(self, follow_ons: List<Text> = ["", "", ""]) -> Text {
  var text = "channels c0 c1 c2\n"
  for number, cue in @cues {
    text.add("cue q{number}{@clause("delay", cue.delay)}{@clause("fade", cue.fade)}")
    own_times = cue.own.map(own => @clause("fade", own.fade) + @clause("delay", own.delay))
    text.add("{follow_ons[number]}\n{level_lines(cue.levels, own_times)}")
  }

  for number, levels in @subs { text.add("sub s{number}\n{level_lines(levels)}") }
  if @curve_for_c1 is some(curve) { text.add("curve c1\n{curve.rows()}") }
  if @curve_for_all is some(curve) { text.add("curve\n{curve.rows()}") }

  text
}

fn Model.timeline_text(self) -> Text {
  lines = @steps.map(step => match step {
    :go(at, cue) => "{seconds(@millis(at))} go q{cue}"
    :slide(at, sub, to, fade) =>
      "{seconds(@millis(at))} sub s{sub} @ {to} fade {seconds(@millis(fade))}"
  })

  lines.join("\n")
}

fn sheet_of(cues: Str, timeline: Str, frames: Frames, chosen: [Size]? = none) -> Text {
  show = cue_file.parse(cues)
  var bytes = List<u8>()
  events = timeline_file.parse(timeline, show)
  write(show, events, frames, chosen else columns.all_channels(show), piece => bytes.extend(piece))
  bytes.into_text_lossy()
}

fn real_sheet(model: Model, frames: Frames) -> Text {
  sheet_of(model.cue_text(), model.timeline_text(), frames)
}

test "the sheet matches the model" (long: Model, rate: Rate) {
  model = long.shortened(rate)
  expect real_sheet(model, Frames { rate: model.fps }) == model.sheet()
}

type ChannelNumber = Int where 0 <= it < 3

// Keeps `frame`, `seconds` and these channels' columns, as a user would by hand.
fn cut_columns(sheet: Str, chosen: [Size]) -> Text {
  lines = sheet.lines().map(line => {
    cells = line.split(',').list()
    (cells[..2] + chosen.map(channel => cells[2 + channel])).join(",") + "\n"
  })

  lines.join("")
}

test "chosen channels have their columns of the full sheet, with all of its rows" (
  long: Model,
  rate: Rate,
  drawn: List<ChannelNumber>,
  from: Time,
  to: Time?,
) {
  model = long.shortened(rate)
  chosen: List<Size> = Set.of(drawn).map(channel => channel)
  frames = Frames { rate: model.fps, from: from.millis, to: to?.millis }
  expect sheet_of(model.cue_text(), model.timeline_text(), frames, chosen)
    == cut_columns(real_sheet(model, frames), chosen)
}

test "follow-ons give the sheet that writing out their firings does" (
  long: Model,
  rate: Rate,
  first: CueNumber,
  waits: [Time?; 2],
) {
  model = long.shortened(rate)
  var follow_ons: List<Text> = ["", "", ""], by_hand = model.timeline_text()
  for link, wait in waits {
    after = wait?.millis else continue
    (cue, next) = ((first + link) % 3, (first + link + 1) % 3)
    follow_ons[cue] = " follow {seconds(after)} q{next}"
    lines = by_hand.lines().map(line => {
      time = line.strip_suffix(" go q{cue}") else return "{line}"
      at = time.replace(".", "").to_int() else panic("the model writes milliseconds")
      "{line}\n{seconds(at + after)} go q{next}"
    })

    by_hand = lines.join("\n")
  }

  frames = Frames { rate: model.fps }
  expect sheet_of(model.cue_text(follow_ons), model.timeline_text(), frames)
    == sheet_of(model.cue_text(), by_hand, frames)
}

test "no name in a printed header can be declared as another channel" {
  cues = "channels 7 07 lamp\n"
  var printed = List<u8>()
  show = cue_file.parse(cues)
  write(show, [], Frames { rate: 1 }, columns.all_channels(show), piece => printed.extend(piece))
  text = printed.into_text_lossy()
  for name in text.lines()[0].split(',') {
    expect cue_file.parse("{cues}channels {name}") fails syntax.Mistake { line: 2, .. }
  }
}

// Returns each row without its frame number.
fn timed_rows(sheet: Str) -> List<Text> { sheet.lines().map(line => "{line.cut(',').1 else ""}") }

test "a faster frame rate only adds frames in between" (long: Model, rate: Rate) {
  model = long.shortened(rate)
  slow = timed_rows(real_sheet(model, Frames { rate: model.fps }))
  fast = timed_rows(real_sheet(model, Frames { rate: model.fps * 3 }))

  // The faster sheet may end sooner, so the slower one's last row is compared by its levels alone.
  for frame in 0..slow.size - 2 { expect slow[1 + frame] == fast[1 + frame * 3] }
  expect slow[slow.size - 1].cut(',').1 == fast[fast.size - 1].cut(',').1
}

test "skipping to a frame gives the levels that playing up to it does" (
  long: Model,
  speed: Rate,
  time: Time,
) {
  model = long.shortened(speed)
  rate = model.fps
  played = real_sheet(model, Frames { rate, to: time.millis })
  skipped = real_sheet(model, Frames { rate, from: time.millis, to: time.millis })
  expect skipped.lines().size == 2
  expect skipped.lines().last() == played.lines().last()
}

// A time that's some way through a fade which may be in the show, give or take a few frames.
data Probe { at: Time, delay: Time, fade: Time, sixteenths: Sixteenths, nudge: i8 }
type Sixteenths = Int where 0 <= it <= 16

fn Model.millis_at(self, probe: Probe) -> Millis {
  time = @millis(probe.at) + @millis(probe.delay) + @millis(probe.fade) * probe.sixteenths / 16
  (time + Int(probe.nudge)).clamp(0, timing.max_millis)
}

fn Model.frame_from(self, millis: Int) -> Int { (millis * @fps + 999) / 1000 }

test "any part of a show of any length matches the model" (model: Model, probe: Probe, span: u8) {
  to = model.millis_at(probe)
  from = max(to - Int(span), 0)
  var expected: Text = header
  for frame in model.frame_from(from)..=model.frame_from(to) { expected.add(model.row(frame)) }
  expect real_sheet(model, Frames { rate: model.fps, from, to }) == expected
}

test "a show of any length has the same levels at two rates" (
  model: Model,
  probe: Probe,
  other: FrameRate,
) {
  time = model.millis_at(probe) / 1000 * 1000  // Every rate has a frame on each second.
  expect timed_rows(real_sheet(model, Frames { rate: model.fps, from: time, to: time }))
    == timed_rows(real_sheet(model, Frames { rate: other, from: time, to: time }))
}

test "a show of any length ends on the model's last frame" (model: Model) {
  // Searches for the first millisecond at which it's over.
  var low = 0, high = timing.max_millis
  while low < high {
    middle = (low + high) / 2
    if model.is_over(middle * model.fps) { high = middle } else { low = middle + 1 }
  }

  from = max(low - 2000 / model.fps, 0)
  expect real_sheet(model, Frames { rate: model.fps, from }) == model.sheet(model.frame_from(from))
}
