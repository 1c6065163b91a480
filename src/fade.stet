// A level that moves in a straight line over time.
import ./level { Level }

// A moment or a length of time. The unit doesn't matter to a fade.
pub type Ticks = Int where 0 <= it

// The default is a light that's off, and stays off.
pub data Fade { from: Level = 0, to: Level = 0, start: Ticks = 0, duration: Ticks = 0 }

// Each level is worked out from the fade's ends, and not from the frame before, so no error builds
// up. Rounding toward `from` keeps a slow fade from reaching its target early.
pub fn Fade.level_at(self, now: Ticks) -> Level {
  spec moved = (result - @from).abs()
  spec distance = (@to - @from).abs()

  // It's on target once its time is up, and not before.
  claim if now >= @start + @duration { result == @to }
  claim if now < @start + @duration and @from != @to { result != @to }

  // It starts from `from`, and never overshoots.
  claim if now <= @start and now < @start + @duration { result == @from }
  claim min(@from, @to) <= result <= max(@from, @to)

  // On the way, it's never ahead of the straight line, and less than one level behind it.
  claim if @start <= now < @start + @duration {
    moved * @duration <= distance * (now - @start) < (moved + 1) * @duration
  }

  elapsed = now - @start
  if elapsed >= @duration { return @to }
  if elapsed <= 0 { return @from }

  // The product can need more than 64 bits, which mul_div allows for.
  steps = (@to - @from).abs().mul_div(elapsed, @duration, :floor) else never
  if @to >= @from { @from + steps } else { @from - steps }
}

pub proof fn never_turns_back(fade: Fade, earlier: Ticks, later: Ticks) {
  require earlier <= later

  claim (fade.to - fade.level_at(later)).abs() <= (fade.to - fade.level_at(earlier)).abs()
}
