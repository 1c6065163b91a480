// What the lighting desk is doing: the latest fade of each channel, and of each submaster's slider.
import ./fade { Fade, Ticks }
import ./groups { Group, Stored }
import ./level { Level, scale }
import ./rules { after_change }
import ./show { Look, Show }
import ./split { Split, Way }
import ./timing { FrameRate, Millis, ticks }

pub type Desk { pub readonly fades: List<Fade>, pub readonly sliders: List<Fade> }

// A show begins in the dark, with every slider down.
pub fn Desk.new(show: Show) -> Desk {
  Desk {
    fades: List.filled(show.channels.size, Fade {}),
    sliders: List.filled(show.submasters.size, Fade {}),
  }
}

// Returns the fade that interrupts a channel's or a slider's fade at `now`. It sets off from the
// level that the old one has reached, and that level decides whether it takes the up or down time.
fn taken_over(fade: Fade, to: Level, now: Ticks, time: Split, rate: FrameRate) -> Fade {
  claim result == after_change(fade, to, now, time, rate)

  // Only a fade that takes no time may jump.
  claim if result.duration > 0 { result.level_at(now) == fade.level_at(now) }

  from = fade.level_at(now)
  Fade { from, to, start: now, duration: ticks(time.going(Way.of(from, to)), rate) }
}

// A channel's entry in a list that has a way for each of the look's channels.
pub spec fn way_in(ways: [Way], look: Look, channel: Size) -> Way? {
  ways.get(try look.position(channel))
}

// Returns which way each of the look's channels has to go from here, in the look's order.
pub fn Desk.ways(self, look: Look, now: Ticks) -> List<Way> {
  claim every channel in 0..@fades.size {
    if look.get(channel) is some(to) {
      way_in(result, look, channel) == Way.of(@fades[channel].level_at(now), to)
    }
  }

  look.map((channel, target) => Way.of(@fades[channel].level_at(now), target))
}

// Sends each of the look's channels toward its level there. Call this as their delay ends.
pub fn Desk.take_over(edit self, look: Look, now: Ticks, time: Split, rate: FrameRate) {
  claim @fades.size == old @fades.size and @sliders == old @sliders
  claim every channel in 0..@fades.size {
    @fades[channel] == after_change((old @fades)[channel], look.get(channel), now, time, rate)
  }

  // The audience sees no jump on any channel.
  claim if time.up > 0 and time.down > 0 {
    every channel in 0..@fades.size {
      @fades[channel].level_at(now) == (old @fades)[channel].level_at(now)
    }
  }

  for channel, target in look {
    invariant every other in 0..@fades.size {
      @fades[other]
        == if _rest.has(other) {
          (old @fades)[other]
        } else {
          after_change((old @fades)[other], look.get(other), now, time, rate)
        }
    }

    @fades[channel] = taken_over(@fades[channel], target, now, time, rate)
  }
}

// A slider that's already moving sets off again from where it has got to.
pub fn Desk.slide(
  edit self,
  submaster: Size,
  to: Level,
  now: Ticks,
  time: Millis,
  rate: FrameRate,
) {
  claim @fades == old @fades and @sliders.size == old @sliders.size
  claim every other in 0..@sliders.size {
    @sliders[other] == after_change(
      (old @sliders)[other],
      if other == submaster { to } else { none },
      now,
      Split.both(time),
      rate,
    )
  }

  @sliders[submaster] = taken_over(@sliders[submaster], to, now, Split.both(time), rate)
}

spec fn Desk.position(self, group: Group, now: Ticks) -> Level {
  @sliders.get(group.submaster)?.level_at(now) else 0
}

// Whether none of the stored levels gives the column more than `level`.
spec fn gives_at_most(levels: [Stored], position: Level, column: Size, level: Level) -> Bool {
  every stored in levels {
    if stored.column == column { scale(stored.level, position) <= level }
  }
}

spec fn gives(levels: [Stored], position: Level, column: Size, level: Level) -> Bool {
  any stored in levels {
    stored.column == column and scale(stored.level, position) == level
  }
}

// Whether `level` is the highest of what the cues give the channel, and these groups its column.
pub spec fn Desk.is_highest(
  self,
  level: Level,
  groups: [Group],
  channel: Size,
  column: Size,
  now: Ticks,
) -> Bool {
  if channel >= @fades.size { return false }
  from_cues = @fades[channel].level_at(now)
  none_is_higher = from_cues <= level and every group in groups {
    gives_at_most(group.levels, @position(group, now), column, level)
  }

  one_is_equal = from_cues == level
    or any group in groups { gives(group.levels, @position(group, now), column, level) }

  none_is_higher and one_is_equal
}

// Returns the level that each of these channels asks its dimmer for.
pub fn Desk.levels(self, chosen: [Size], groups: [Group], now: Ticks) -> List<Level> {
  claim result.size == chosen.size
  claim every column, channel in chosen {
    @is_highest(result[column], groups, channel, column, now)
  }

  var levels = chosen.map(channel => @fades[channel].level_at(now))
  for i, group in groups {
    invariant every column, channel in chosen {
      @is_highest(levels[column], groups[..i], channel, column, now)
    }

    position = @sliders[group.submaster].level_at(now)
    if position > 0 { raise(edit levels, group.levels, position) }
  }

  levels
}

// Raises each column to what a submaster gives it with its slider at `position`, if that's higher.
fn raise(edit levels: List<Level>, stored_levels: [Stored], position: Level) {
  claim levels.size == old levels.size
  claim every column, level in levels {
    (old levels)[column] <= level
      and gives_at_most(stored_levels, position, column, level)
      and ((old levels)[column] == level or gives(stored_levels, position, column, level))
  }

  for stored in stored_levels {
    levels[stored.column] = max(levels[stored.column], scale(stored.level, position))
  }
}

// Returns when the fades and sliders that are moving will all have landed.
pub fn Desk.rests_at(self) -> Ticks {
  claim every fade in @fades + @sliders { fade.start + fade.duration <= result }
  claim result == 0
    or (any fade in @fades { fade.start + fade.duration == result })
    or (any fade in @sliders { fade.start + fade.duration == result })

  (@fades + @sliders).map(fade => fade.start + fade.duration).max() else 0
}
