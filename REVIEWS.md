# Reviews

## 2027-01-06, at aee0f0e
One small bug, which refuses a good file. No wrong level, missing frame or panic was found.

### What was tried
- 20,000 generated shows, against a new model in exact fractions that was written from README.md. They
  mixed split times, channels' own times, follow-ons, ties, submasters, curves, ranges, names such as `07`
  and `fade`, times of thousands of years, and all four options. Every sheet and refused list matched.
- Odd lists and options, odd spaces and line breaks, and files that were empty, doubled, cut short at
  each byte, linked, piped or replaced during a run. The sheet was also piped back in as a timeline.
- Large shows: a million timeline lines, 100,000 different delays in one cue, 1,000 submasters, 20,000
  curves and a curve of 65,536 rows. Each took under a second.

### Bug: a comment line is refused if an invisible direction mark comes before its `#`
Text that's pasted from a Hebrew or Arabic document can have such marks.
```
printf 'channels 1\ncue a\n1 @ 50\n' > cues
printf '\342\200\217# act one\n0 go a\n' > timeline    # begins with U+200F
tmp/main cues timeline
```
- **Right answer:** `frame,seconds,1` and `0,0.000,50`, with exit code 0. README.md says that "a line whose
  first visible character is `#` is a comment". A zero-width space in the same place is accepted.
- **What it did:** exit code 1, no frames, and `timeline:1: '#' can't be part of a word: put a space
  before a comment's '#', and one after it`, about a line that looks like `# act one`. The same happens
  with U+200E, with a soft hyphen, and in the cue file.

### For the owner to decide
These follow README.md and NOTES.md as they're written, but could hurt a user.
1. **One channel of a big rig takes minutes.** With 16,384 channels in one three-hour fade,
   `--channels 1` took 186 s. The same sheet, byte for byte, takes 0.1 s if only that channel is declared.
   Should `--channels` save time as well as space?
2. **Commenting out a cue's heading gives its levels to the cue above, with no warning.** With the lines
   `channels 1 2`, `cue a`, `1 @ 5`, `#cue b` and `2 @ 100%`, firing `a` puts channel 2 at full.
3. **A short run of a busy show can take gigabytes.** With `--to 1`, 10,000 firings of a chain of 1,000
   follow-ons took 1.5 GB. README.md's two cases took 1.4 and 1.6 GB, as it says.
4. **A file that's cut short can pass for a whole one.** A last line of `1 @ 100%` that loses its `%` and
   its line ending gives level 100, which is nearly dark.
5. **A channel that's listed twice has one column,** so `--channels 1-3,2` gives three, and a script that
   counts columns is off by one. This is the open question in NOTES.md.

The owner has already accepted two more, which are still as described. A three-hour fade that's fired ten
times a second is at 0 after ten minutes. `cue LX # 1 fade 3` snaps, and likewise `curve # 2` is for
every channel.
