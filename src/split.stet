// A delay or a fade time that depends on which way a channel is going.
import ./level { Level }
import ./timing { Millis }

pub type Way = up | down

pub fn Way.of(level: Level, target: Level) -> Way {
  if target < level { :down } else { :up }
}

expect Way.of(5, 4) == :down and Way.of(5, 5) == :up and Way.of(5, 6) == :up

pub data Split { up: Millis = 0, down: Millis = 0 }

pub fn Split.both(time: Millis) -> Split { Split { up: time, down: time } }

pub fn Split.going(self, way: Way) -> Millis {
  match way {
    :up => @up
    :down => @down
  }
}

pub fn Split.slower_way(self) -> Way {
  if @down > @up { :down } else { :up }
}
