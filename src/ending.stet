// Proves what it takes to end a sheet: when a show is over, and that it stays that way.
import ./fade { Ticks }
import ./firing { fade_stands }
import ./level { Level }
import ./rules { Control, are_outputs, fade_after, has_landed, highest, is_over, started, target }
import ./schedule { Change, in_order }
import ./show { Show }
import ./timing { FrameRate }

// A control's last fade starts no sooner than any change that took it over.
pub proof fn last_fade_is_latest(
  show: Show,
  changes: [Change],
  turn: Size,
  control: Control,
  rate: FrameRate,
) {
  require in_order(changes)
  claim if target(show, changes, turn, control, rate) is not none {
    changes[turn].start * rate <= fade_after(show, changes, control, rate).start
  }

  if turn < changes.size - 1 {
    last_fade_is_latest(show, changes[..changes.size - 1], turn, control, rate)
  }
}

// Nothing is missed by stopping once the show is over, since no light ever changes again.
pub proof fn stays_over(
  show: Show,
  changes: [Change],
  end: Ticks,
  later: Ticks,
  rate: FrameRate,
  chosen: [Size],
  at_end: [Level],
  at_later: [Level],
) {
  require is_over(show, changes, end, rate), end <= later
  require are_outputs(at_end, chosen, show, changes, end, rate)
  require are_outputs(at_later, chosen, show, changes, later, rate)
  claim at_end == at_later

  prove every submaster in 0..show.submasters.size {
    stays(show, changes, :slider(submaster), end, later, rate)
  } by {
    level_stays(show, changes, :slider(submaster), end, later, rate)
  }

  prove every column, channel in chosen { at_end[column] == at_later[column] } by {
    prove channel < show.channels.size
    level_stays(show, changes, :channel(channel), end, later, rate)
    highest_stays(show, changes, channel, show.submasters.size, end, later, rate)
  }
}

// Whether a control has the same level at both times.
spec fn stays(
  show: Show,
  changes: [Change],
  control: Control,
  end: Ticks,
  later: Ticks,
  rate: FrameRate,
) -> Bool {
  rules.level(show, changes, control, end, rate) == rules.level(show, changes, control, later, rate)
}

// If the cues' level and the first `n` sliders stay, so does the highest of what they give a
// channel.
proof fn highest_stays(
  show: Show,
  changes: [Change],
  channel: Size,
  n: Size,
  end: Ticks,
  later: Ticks,
  rate: FrameRate,
) {
  require stays(show, changes, :channel(channel), end, later, rate)
  require every submaster in 0..n { stays(show, changes, :slider(submaster), end, later, rate) }
  claim highest(show, changes, channel, n, end, rate)
    == highest(show, changes, channel, n, later, rate)

  if n > 0 {
    highest_stays(show, changes, channel, n - 1, end, later, rate)
  }
}

// A control stays where its last fade landed, if no later change takes it over.
proof fn level_stays(
  show: Show,
  changes: [Change],
  control: Control,
  end: Ticks,
  later: Ticks,
  rate: FrameRate,
) {
  require has_landed(fade_after(show, changes, control, rate), end), end <= later
  require every turn, change in changes {
    change.start * rate <= end or target(show, changes, turn, control, rate) is none
  }

  claim stays(show, changes, control, end, later, rate)

  fade_stands(show, changes, started(changes, end, rate), changes.size, control, rate)
  fade_stands(show, changes, started(changes, later, rate), changes.size, control, rate)
}
