// What the lighting desk is doing: the latest fade of each channel.
import ./fade { Fade, Ticks }
import ./level { Level }
import ./show { Look, Show }

pub type Desk { pub readonly fades: List<Fade> }

// A show begins in the dark.
pub fn Desk.new(show: Show) -> Desk { Desk { fades: List.filled(show.channels.size, Fade {}) } }

// A channel's fade once a cue has started.
pub spec fn after_cue(fade: Fade, target: Level?, now: Ticks, duration: Ticks) -> Fade {
  to = target else return fade
  Fade { from: fade.level_at(now), to, start: now, duration }
}

// Call this as the cue's delay ends.
pub fn Desk.start_cue(edit self, look: Look, now: Ticks, duration: Ticks) {
  claim @fades.size == old @fades.size
  claim every channel in 0..@fades.size {
    @fades[channel] == after_cue((old @fades)[channel], look.get(channel), now, duration)
  }

  // The audience sees no jump on any channel.
  claim if duration > 0 {
    every channel in 0..@fades.size {
      @fades[channel].level_at(now) == (old @fades)[channel].level_at(now)
    }
  }

  for channel, target in look {
    invariant @fades.size == old @fades.size
    invariant every other in 0..@fades.size {
      @fades[other]
        == if _rest.has(other) {
          (old @fades)[other]
        } else {
          after_cue((old @fades)[other], look.get(other), now, duration)
        }
    }

    @fades[channel] = @fades[channel].redirected(now, target, duration)
  }
}

pub fn Desk.levels(self, now: Ticks) -> List<Level> { @fades.map(fade => fade.level_at(now)) }

// Returns when the fades that are running will all have landed.
pub fn Desk.rests_at(self) -> Ticks {
  claim every fade in @fades { fade.start + fade.duration <= result }

  @fades.map(fade => fade.start + fade.duration).max() else 0
}
