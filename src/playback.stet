// Plays a timeline on a desk, from one change to the next.
import ./desk { Desk, after_change }
import ./fade { Fade, Ticks }
import ./level { Level }
import ./show { Action, Event, Show }
import ./timing { FrameRate, ticks }

// An event, with the time at which it begins to move the lights.
data Change { start: Ticks, duration: Ticks, fired: Ticks, action: Action }

fn change_for(event: Event, show: Show, rate: FrameRate) -> Change {
  fired = ticks(event.at, rate)
  (delay, fade) = match event.action {
    :go(cue) => (show.cues[cue].delay, show.cues[cue].fade)
    :slide(_, _, length) => (0, length)
  }

  Change {
    start: fired + ticks(delay, rate),
    duration: ticks(fade, rate),
    fired,
    action: event.action,
  }
}

spec fn in_order(changes: [Change]) -> Bool {
  every i in 0..changes.size {
    every j in i..changes.size { changes[i].start <= changes[j].start }
  }
}

// Changes that start together are made in the order that they were fired, and then in the order of
// their lines, since the sort is stable. So the last of them wins.
fn schedule(show: Show, timeline: [Event], rate: FrameRate) -> List<Change> {
  claim in_order(result)
  claim is_permutation(result, timeline.map(event => change_for(event, show, rate)))

  timeline
    .map(event => change_for(event, show, rate))
    .sorted_by(change => (change.start, change.fired))
}

// A channel's fade after these changes. Frames play no part in it.
spec fn fade_after(show: Show, changes: [Change], channel: Size) -> Fade {
  last = changes.last() else return Fade {}
  before = fade_after(show, changes[..changes.size - 1], channel)
  target = match last.action {
    :go(cue) => show.cues.get(cue)?.look.get(channel)
    :slide(_, _, _) => none
  }

  after_change(before, target, last.start, last.duration)
}

spec fn slider_after(changes: [Change], submaster: Size) -> Fade {
  last = changes.last() else return Fade {}
  before = slider_after(changes[..changes.size - 1], submaster)
  target: Level? = if last.action is :slide(moved, to, _) and moved == submaster {
    to
  } else {
    none
  }

  after_change(before, target, last.start, last.duration)
}

pub type Playback {
  show: Show,
  changes: List<Change>,
  made: Size = 0,  // How many of the changes the desk has seen.
  desk: Desk,
}
  claim in_order(@changes) and @made <= @changes.size
  claim @desk.fades.size == @show.channels.size and @desk.sliders.size == @show.submasters.size
  claim every channel in 0..@desk.fades.size {
    @desk.fades[channel] == fade_after(@show, @changes[..@made], channel)
  }
  claim every submaster in 0..@desk.sliders.size {
    @desk.sliders[submaster] == slider_after(@changes[..@made], submaster)
  }

pub fn Playback.new(take show: Show, timeline: [Event], rate: FrameRate) -> Playback {
  Playback { changes: schedule(show, timeline, rate), desk: Desk.new(show), show }
}

// Each change is made at its own start, and not at `now`, so it doesn't matter where frames fall.
fn Playback.advance(edit self, now: Ticks) {
  // Time may skip ahead between calls, but it can't go back past a change.
  require @made == 0 or @changes[@made - 1].start <= now
  claim every i in 0..@changes.size { (i < @made) == (@changes[i].start <= now) }
  claim identical(@show, old @show) and @changes == old @changes

  while @made < @changes.size and @changes[@made].start <= now {
    change = @changes[@made]
    match change.action {
      :go(cue) => @desk.start_cue(@show.cues[cue].look, change.start, change.duration)
      :slide(submaster, to, _) => @desk.slide(submaster, to, change.start, change.duration)
    }

    @made += 1
  }
}

// Returns what each channel's dimmer puts out.
pub fn Playback.levels_at(edit self, now: Ticks) -> List<Level> {
  claim every i in 0..@changes.size { (i < @made) == (@changes[i].start <= now) }
  claim identical(@show, old @show) and @changes == old @changes
  claim result.size == @show.channels.size
  claim every channel in 0..result.size {
    any requested: Level {
      @desk.is_highest(requested, @show.submasters, channel, now)
        and result[channel] == @show.channels[channel].curve.output(requested)
    }
  }

  @advance(now)
  requests = @desk.levels(@show.submasters, now)
  List.filled_by(requests.size, channel => @show.channels[channel].curve.output(requests[channel]))
}

// Returns when the last change has started and everything is at rest. A fade that's interrupted
// never ends, so this has to play the rest of the show.
pub fn Playback.end(take self) -> Ticks {
  last_start = @changes.last()?.start else 0
  @advance(last_start)
  max(last_start, @desk.rests_at())
}
