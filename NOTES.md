# Notes

## Rules that must always hold
1. **No jump.** Whichever times a channel gets, its old fade runs on until its own delay ends, and it
   sets off from the level reached then.
2. **A cue leaves other channels alone.** Those that it doesn't mention carry on undisturbed.
3. **A fade lands on target and on time.** If nothing interrupts it, it's exactly on its target when
   its own fade time is up, and not before, however long it lasts. That's the up time if it raises the
   channel, and the down time if it lowers it. It never overshoots or turns back.
4. **The highest contribution wins.** A channel asks for the highest of what the cues and each
   submaster give it, and a submaster never changes what the cues are doing underneath.
5. **The dimmer curve has the last word.** It's applied once, to the winning level, and gives exactly
   what its table says at each of the table's rows.
6. **Follow-ons give exactly the sheet that writing out their firings by hand would.**
7. **The frames only sample the show.** The level at a moment is the same whatever the frame rate,
   and whichever other frames are printed.
8. **Choosing channels only chooses columns.** The same frames are printed, and a chosen channel's column
   has its name, and exactly the levels that it has in the full sheet.
9. **No two columns of a sheet have the same name.**
10. **A mistake in a file never becomes a wrong light.** It's reported with its line, and no frames
    are printed. A zero byte, or an invisible character in a name, is always a mistake.
11. **A range between two numbers goes by number.** It gives the same channels in whatever order they
    were declared.
12. **Only a `#` that stands alone, or begins its line, makes a comment.**
13. **Invisible characters at the start of a line, other than line breaks, never change a sheet or get a
    good file refused.**

## Other rules
These are the ones that neither SPEC.md nor README.md gives.

### Levels
- Firing a cue again, even while it's running, starts its whole fade afresh from the current levels.
- A channel that's waiting for a cue survives later cues. It's taken over when its own delay ends, even
  from a cue that was fired afterward.
- A cue with no fade time counts as landed as it starts, even when a simultaneous cue follows it. That
  cue fades from its levels, which is how to snap to black and fade up.
- A cue takes over from the cues' own level, before submasters and curves, even while a submaster is
  hiding it.
- A percentage that's halfway between two levels goes up: 50% is 32768.
- A curve's outputs may fall, or begin above 0. The curve applies from frame 0, before any cue.

### The sheet and the options
- A fade that begins on its target still takes its whole time, so the sheet runs on until that's up.
- The `seconds` column is cut off at the millisecond. The levels are those of the frame's exact time.
- If an option is given twice, the last one is used.
- The word after `--channels` is its list, even if it begins with `-`. Spaces in the list aren't ignored.
- `frame` and `seconds` aren't channels, so it's wrong to list them.

### Words and lines
- Names are case-sensitive. A cue's or a submaster's name is one word, with no `#`, `@` or `->`.
- A control character is one in Unicode's category Cc. Joiners and variation selectors are invisible, so
  a name can't have the U+200C of some Persian words, or the U+FE0F of some emoji.
- Words are separated by spaces and tabs. A no-break or other Unicode space will do after a comment's
  `#`, but just before the `#` it's part of a word, and so a mistake.
- It's a mistake to break a line with a form feed or a CR alone. Either is ignored at a line's end, or
  after only invisible indentation, such as a space or U+200F.

### Mistakes
- It's a mistake for two channels, two cues or two submasters to have one name, to give a channel two
  levels in one cue or submaster, or to give it two curves of its own.
- It's a mistake to give `delay`, `fade` or `follow` twice on a line, a time on a submaster's stored
  level, `follow` on a level's line, or a split time after `follow` or in the timeline.
- Only the first mistake that's found is reported. The cue file is read before the timeline. A file's
  zero bytes, line endings and where its comments begin are checked first, then its lines in order. Last
  in the cue file come each curve's running from 0 to 100%, then unknown NEXTs, and then loops of
  follow-ons.
- An unknown NEXT is reported at the heading that names it, and a loop at the file's first heading
  that's in one. A follow-on after 10^12 seconds is reported at the timeline line that began its chain.
- A file that isn't UTF-8 can't be read, and so exits with 2, even if it has a zero byte too.
