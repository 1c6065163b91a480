import ./show { Channel, Cue, simple_cue }
import ./timing { Millis }

data Sample { show: Show, timeline: List<Event> }

// A show of two channels.
fn sample(firings: List<(Millis, Cue)>) -> Sample {
  channels = ["a", "b"].map(name => Channel { name })
  show = Show { channels, cues: firings.map(((_, fired)) => fired) }
  timeline = List.filled_by(firings.size, i => Event { at: firings[i].0, action: :go(i) })
  Sample { show, timeline }
}

// A tick is a millisecond.
fn Sample.play(self, chosen: [Size] = [0, 1]) -> Playback {
  from self

  Playback.new(@show, @timeline, 1, chosen)
}

test "the old fade runs on through the new cue's delay, and on the channels that it leaves" {
  given =
    sample([(0, simple_cue(0, 100, [(0, 1000), (1, 1000)])), (20, simple_cue(30, 10, [(0, 0)]))])
  var playback = given.play()
  expect playback.levels_at(20) == [200, 200]
  expect playback.levels_at(50) == [500, 500]
  expect playback.levels_at(55) == [250, 550]
  expect playback.levels_at(100) == [0, 1000]
}

test "a cue that's still waiting takes over from one that was fired after it" {
  given = sample([(0, simple_cue(50, 10, [(0, 0)])), (10, simple_cue(0, 80, [(0, 800)]))])
  var playback = given.play()
  expect playback.levels_at(50) == [400, 0]
  expect playback.levels_at(55) == [200, 0]
  expect playback.levels_at(90) == [0, 0]
}

test "of cues that start together, the one fired last wins, wherever its line is" {
  given = sample([(10, simple_cue(0, 0, [(0, 1)])), (0, simple_cue(10, 0, [(0, 2), (1, 2)]))])
  var playback = given.play()
  expect playback.levels_at(10) == [1, 2]
}

test "of cues that are fired and start together, the later line wins" {
  given = sample([(0, simple_cue(0, 0, [(0, 2)])), (0, simple_cue(0, 0, [(0, 1)]))])
  var playback = given.play()
  expect playback.levels_at(0) == [1, 0]
}

test "a fade starts from a snap that's fired just before it, at the same moment" {
  given = sample([(0, simple_cue(0, 0, [(0, 100)])), (0, simple_cue(0, 10, [(0, 0)]))])
  var playback = given.play()
  expect playback.levels_at(0) == [100, 0]
  expect playback.levels_at(5) == [50, 0]
}

test "a show ends when the fades that weren't interrupted have landed" {
  expect sample([]).play().end() == 0
  expect sample([(5, simple_cue(2, 9, []))]).play().end() == 7
  expect sample([(0, simple_cue(0, 900, [(0, 9)])), (10, simple_cue(5, 5, [(0, 0)]))]).play().end()
    == 20
  expect sample([(0, simple_cue(0, 900, [(0, 9)])), (10, simple_cue(5, 5, [(1, 0)]))]).play().end()
    == 900
}

test "only the chosen channels have levels, in the order that they're given" {
  given = sample([(0, simple_cue(0, 0, [(0, 5), (1, 7)]))])
  var both = given.play([1, 0]), one = given.play([1])
  expect both.levels_at(0) == [7, 5] and one.levels_at(0) == [7]
}
