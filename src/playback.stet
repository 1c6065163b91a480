// Plays a timeline on a desk, from one change to the next.
import ./desk { Desk, way_in }
import ./ending
import ./fade { Ticks }
import ./groups { Group }
import ./level { Level }
import ./rules { fade_after, track_after }
import ./schedule { Change, FiredPart, in_order, part_of }
import ./show { Event, Look, Show }
import ./split { Way }
import ./timing { FrameRate, ticks }

pub type Playback {
  pub readonly show: read Show,
  pub readonly changes: List<Change>,
  pub readonly rate: FrameRate,
  pub readonly chosen: List<Size>,  // The channels whose levels are worked out.
  groups: List<Group>,
  made: Size = 0,  // How many of the changes the desk has seen.
  desk: Desk,
  // From Desk.ways, for each split delay that's running.
  waiting: Map<FiredPart, List<Way>> = Map(),
}
  claim in_order(@changes) and @made <= @changes.size
  claim groups.are_groups(@groups, @show.submasters, @chosen)
  claim @desk.fades.size == @show.channels.size and @desk.sliders.size == @show.submasters.size
  claim every channel in 0..@desk.fades.size {
    @desk.fades[channel] == fade_after(@show, @changes[..@made], :channel(channel), @rate)
  }
  claim every submaster in 0..@desk.sliders.size {
    @desk.sliders[submaster] == fade_after(@show, @changes[..@made], :slider(submaster), @rate)
  }
  claim every fired, ways in @waiting {
    every channel in 0..@desk.fades.size {
      if part_of(@show, fired.cue, fired.part) is some(part) and part.look.has(channel) {
        way_in(ways, part.look, channel)
          == track_after(@show, @changes[..@made], :channel(channel), @rate).ways.get(fired)
      }
    }
  }

pub fn Playback.new(show: Show, timeline: [Event], rate: FrameRate, chosen: [Size]) -> Playback {
  from show
  proved require chosen.all_distinct(channel => channel)
  claim result.chosen == chosen
  claim identical(result.show, show) and result.rate == rate and result.made == 0
  claim schedule.is_schedule(result.changes, show, timeline)
  claim identical(result.changes, schedule.of(show, timeline))

  Playback {
    changes: schedule.of(show, timeline),
    rate,
    chosen,
    groups: groups.of(show, chosen),
    desk: Desk.new(show),
    show,
  }
}

// Returns the levels of the channels that were going this way.
fn going(way: Way, look: Look, ways: [Way]) -> Look {
  claim every channel: Size {
    result.get(channel) == if way_in(ways, look, channel) == way { look.get(channel) } else { none }
  }

  look.filter((channel, _) => look.position(channel) is some(at) and ways[at] == way)
}

// Each change is made at its own start, and not at `now`, so it doesn't matter where frames fall.
fn Playback.advance(edit self, now: Ticks) {
  // Time may skip ahead between calls, but it can't go back past a change.
  require @made == 0 or @changes[@made - 1].start * @rate <= now
  claim every i in 0..@changes.size { (i < @made) == (@changes[i].start * @rate <= now) }
  claim identical(@show, old @show) and @changes == old @changes and @rate == old @rate
  claim @chosen == old @chosen

  while @made < @changes.size and ticks(@changes[@made].start, @rate) <= now {
    change = @changes[@made]
    start = ticks(change.start, @rate)
    match change.step {
      :take_all(cue, index) => {
        part = @show.cues[cue].parts[index]
        @desk.take_over(part.look, start, part.times.fade, @rate)
      }
      :choose_delays(cue, index) => {
        fired = FiredPart { position: change.position, cue, part: index }
        @waiting[fired] = @desk.ways(@show.cues[cue].parts[index].look, start)
      }
      :take_some(cue, index, way) => {
        fired = FiredPart { position: change.position, cue, part: index }
        part = @show.cues[cue].parts[index]
        @desk.take_over(going(way, part.look, @waiting[fired]), start, part.times.fade, @rate)

        // Both halves of the delay need the ways. The slower half ends last, so after that they can
        // go, and only the delays that are still running take up memory.
        if way == part.times.delay.slower_way() { @waiting.swap_remove(fired) }
      }
      :empty_cue => {}
      :slide(submaster, to, fade) => @desk.slide(submaster, to, start, fade, @rate)
    }

    @made += 1
  }
}

// Returns what each chosen channel's dimmer puts out.
pub fn Playback.levels_at(edit self, now: Ticks) -> List<Level> {
  claim every i in 0..@changes.size { (i < @made) == (@changes[i].start * @rate <= now) }
  claim identical(@show, old @show) and @changes == old @changes and @rate == old @rate
  claim @chosen == old @chosen
  claim rules.are_outputs(result, @chosen, @show, @changes, now, @rate)

  @advance(now)
  requests = @desk.levels(@chosen, @groups, now)
  prove every column, channel in @chosen {
    requests[column] == rules.highest(@show, @changes, channel, @show.submasters.size, now, @rate)
  } by {
    desk_has_highest(self, requests[column], channel, column, now)
  }

  List.filled_by(
    requests.size,
    column => @show.channels[@chosen[column]].curve.output(requests[column]),
  )
}

// Returns when every change that's used has started and everything is at rest. A fade that's
// interrupted never ends, so this has to play the rest of the show.
pub fn Playback.end(take self) -> Ticks {
  // The show is over then, and no sooner.
  claim every now: Ticks {
    rules.is_over(old @show, old @changes, now, old @rate) == (result <= now)
  }

  @advance(ticks(@changes.last()?.start else 0, @rate))

  // Half of a split delay only counts if it takes a channel, and then the desk can't rest sooner.
  last = @changes.last_where(change => change.step is not :take_some(_, _, _))
  prove every turn in 0..@changes.size {
    every channel in 0..@desk.fades.size {
      if rules.target(@show, @changes, turn, :channel(channel), @rate) is not none {
        @changes[turn].start * @rate <= @desk.fades[channel].start
      }
    }
  } by {
    ending.last_fade_is_latest(@show, @changes, turn, :channel(channel), @rate)
  }

  max(ticks(last?.start else 0, @rate), @desk.rests_at())
}

// The desk and the rules each pick the highest of the same contributions.
proof fn desk_has_highest(
  playback: Playback,
  requested: Level,
  channel: Size,
  column: Size,
  now: Ticks,
) {
  spec show = playback.show

  require playback.made == rules.started(playback.changes, now, playback.rate)
  require playback.chosen.get(column) == channel
  require playback.desk.is_highest(requested, playback.groups, channel, column, now)

  claim requested
    == rules.highest(show, playback.changes, channel, show.submasters.size, now, playback.rate)
}
