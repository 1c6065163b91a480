# Notes

## Open question
- **Is a form feed or a CR a mistake if only invisible characters, such as U+200F, come before it on its
  line?** The ticket keeps "the line breaks that are mistakes today", and this was one. But a line may
  begin with either, and invisible characters before it must never get a good file refused (rule 16).
  So it's ignored, as it is after a space.

## Rules that must always hold
1. **No jump.** Whichever times a channel gets, its old fade runs on until its own delay ends, and it
   sets off from the level reached then.
2. **A cue leaves other channels alone.** Those that it doesn't mention carry on undisturbed.
3. **A fade lands on target and on time.** If nothing interrupts it, it's exactly on its target when
   its own fade time is up, and not before, however long it lasts. It never overshoots or turns back.
4. **The highest contribution wins.** A channel asks for the highest of what the cues and each
   submaster give it, and a submaster never changes what the cues are doing underneath.
5. **The dimmer curve has the last word.** It's applied once, to the winning level, and gives exactly
   what its table says at each of the table's rows.
6. **The frames only sample the show.** The level at a moment is the same whatever the frame rate,
   and whichever other frames are printed.
7. **A mistake in a file never becomes a wrong light.** It's reported with its line, and no frames
   are printed.
8. **A range between two numbers goes by number.** It gives the same channels in whatever order they
   were declared.
9. **Only a `#` that stands alone, or begins its line, makes a comment.**
10. **No two columns of a sheet have the same name.**
11. **A cue never raises a channel in its down fade time, or lowers one in its up time.**
12. **Follow-ons give exactly the sheet that writing out their firings by hand would.**
13. **A chosen channel's column has its name, and exactly the levels that it has in the full sheet.**
14. **Choosing channels never changes which frames are printed.**
15. **A file that has a zero byte, or a name that has an invisible character, never gives a sheet.**
16. **Invisible characters at the start of a line, other than line breaks, never change a sheet or get a
    good file refused.**
17. **Every show that was accepted before, and still is, gives the same sheet,** with or without
    `--channels`.

## Other rules
- Firing a cue again, even while it's running, starts its whole fade afresh from the current levels.
- A channel that's waiting for a cue survives later cues. It's taken over when its own delay ends, even
  from a cue that was fired afterward.
- A cue with no fade time counts as landed as it starts, even when a simultaneous cue follows it. That
  cue fades from its levels, which is how to snap to black and fade up.
- A fade that begins on its target still takes its whole time, so the sheet runs on until that's up.
- A cue takes over from the cues' own level, before submasters and curves, even while a submaster is
  hiding it.
- A takeover starts from a whole 16-bit level, so the old fade's fraction of a level is dropped.
- A percentage is rounded to the nearest level, with halves going up: 50% is 32768.
- The `seconds` column is cut off at the millisecond. The levels are those of the frame's exact time.
- There's always at least one frame, even if the timeline is empty or `--from` is past its end.
- Names are case-sensitive. A cue's or a submaster's name is one word, with no `#`, `@` or `->`.
- A control character is one in Unicode's category Cc. Joiners and variation selectors are invisible, so
  a name can't have the U+200C of some Persian words, or the U+FE0F of some emoji.
- It's a mistake to repeat the name of a channel, a cue or a submaster, to give a channel two levels
  in one cue or submaster, or to give it two curves of its own.
- It's a mistake to break a line with a CR alone, a vertical tab, a form feed, or Unicode's next-line,
  line or paragraph separator. A form feed or a CR in a line's indentation, or at its end, is ignored.
- Words are separated by spaces and tabs. A no-break or other Unicode space will do after a comment's
  `#`, but just before the `#` it's part of a word, and so a mistake.
- Only the first mistake that's found is reported. The cue file is read before the timeline. A file's
  zero bytes, line endings and where its comments begin are checked first, then its lines in order. Last
  in the cue file come each curve's running from 0 to 100%, then unknown NEXTs, and then loops of
  follow-ons.
- A file that isn't UTF-8 can't be read, and so exits with 2, even if it has a zero byte too.
- An unknown NEXT is reported at the heading that names it, and a loop at the file's first heading
  that's in one. A follow-on after 10^12 seconds is reported at the timeline line that began its chain.
- It's a mistake to give `delay`, `fade` or `follow` twice on a line, a time on a submaster's stored
  level, `follow` on a level's line, or a split time after `follow` or in the timeline.
- A show may have a curve for all channels, and curves for single ones. A channel's own curve replaces
  the one for all.
- A curve's outputs may fall, or begin above 0. The curve applies from frame 0, before any cue.
- The word after `--channels` is its list, even if it begins with `-`. If the option is given twice, the
  last list is used, as with the other options.
- `frame` and `seconds` aren't channels, so it's wrong to list them. Spaces in the list aren't ignored.
