# Notes

## Open questions
- **Does a cue that's still in its delay survive a later cue?** SPEC.md doesn't say. Here it does: it
  takes its channels when its delay ends, even from a cue that was fired after it. Some consoles
  cancel the waiting cue instead.
- **Is there one dimmer curve, or one for each dimmer?** SPEC.md speaks of "a dimmer curve". Here a
  show can have one for all channels, and give single channels their own.

## Rules that must always hold
1. **No jump.** A cue takes a channel over from the level that the old fade has reached as the delay
   ends. Until then, the old fade keeps running.
2. **A cue leaves other channels alone.** Those that it doesn't mention carry on undisturbed.
3. **A fade lands on target and on time.** If nothing interrupts it, it's exactly on its target when
   its time is up, and not before, however long it lasts. It never overshoots or turns back.
4. **The highest contribution wins.** A channel asks for the highest of what the cues and each
   submaster give it, and a submaster never changes what the cues are doing underneath.
5. **The dimmer curve has the last word.** It's applied once, to the winning level, and gives exactly
   what its table says at each of the table's rows.
6. **The frames only sample the show.** The level at a moment is the same whatever the frame rate,
   and whichever other frames are printed.
7. **A mistake in a file never becomes a wrong light.** It's reported with its line, and no frames
   are printed.
