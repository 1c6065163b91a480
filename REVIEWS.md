# Reviews

## 2027-01-06, at aee0f0e
One small bug, which refuses a good file. No wrong level, missing frame or panic was found.

### What was tried
- 20,000 generated shows, against a new model in exact fractions that was written from README.md. They
  mixed split times, channels' own times, follow-ons, ties, submasters, curves, ranges, names such as `07`
  and `fade`, times of thousands of years, and all four options. Every sheet and refused list matched.
- Odd lists and options, odd spaces and line breaks, and files that were empty, doubled, cut short at
  each byte, linked, piped or replaced during a run. The sheet was also piped back in as a timeline.
- Large shows: a million timeline lines, 100,000 different delays in one cue, 1,000 submasters, 20,000
  curves and a curve of 65,536 rows. Each took under a second.

### Bug: a comment line is refused if an invisible direction mark comes before its `#`
Text that's pasted from a Hebrew or Arabic document can have such marks.
```
printf 'channels 1\ncue a\n1 @ 50\n' > cues
printf '\342\200\217# act one\n0 go a\n' > timeline    # begins with U+200F
tmp/main cues timeline
```
- **Right answer:** `frame,seconds,1` and `0,0.000,50`, with exit code 0. README.md says that "a line whose
  first visible character is `#` is a comment". A zero-width space in the same place is accepted.
- **What it did:** exit code 1, no frames, and `timeline:1: '#' can't be part of a word: put a space
  before a comment's '#', and one after it`, about a line that looks like `# act one`. The same happens
  with U+200E, with a soft hyphen, and in the cue file.

### For the owner to decide
These follow README.md and NOTES.md as they're written, but could hurt a user.
1. **One channel of a big rig takes minutes.** With 16,384 channels in one three-hour fade,
   `--channels 1` took 186 s. The same sheet, byte for byte, takes 0.1 s if only that channel is declared.
   Should `--channels` save time as well as space?
2. **Commenting out a cue's heading gives its levels to the cue above, with no warning.** With the lines
   `channels 1 2`, `cue a`, `1 @ 5`, `#cue b` and `2 @ 100%`, firing `a` puts channel 2 at full.
3. **A short run of a busy show can take gigabytes.** With `--to 1`, 10,000 firings of a chain of 1,000
   follow-ons took 1.5 GB. README.md's two cases took 1.4 and 1.6 GB, as it says.
4. **A file that's cut short can pass for a whole one.** A last line of `1 @ 100%` that loses its `%` and
   its line ending gives level 100, which is nearly dark.
5. **A channel that's listed twice has one column,** so `--channels 1-3,2` gives three, and a script that
   counts columns is off by one. This is the open question in NOTES.md.

The owner has already accepted two more, which are still as described. A three-hour fade that's fired ten
times a second is at 0 after ten minutes. `cue LX # 1 fade 3` snaps, and likewise `curve # 2` is for
every channel.

## 2027-01-06, at 952a901
A second look at the same code, where the first review didn't go. One very small bug, in an exit code.
No wrong level, missing frame or panic was found.

### What was tried
- 164 control, invisible, space and look-alike characters, each put in at every position of both files.
  Each of the 25,912 runs gave the unchanged sheet, or was refused with exit code 1 and no frames.
- Files in UTF-16, UTF-32 and Latin-1, or with zero bytes or a Ctrl-Z. Odd file names, other spellings of
  the options, keywords as names, and files with several mistakes, which came in NOTES.md's order.
- Output to a slow pipe, a socket and a terminal, blocking or not, with the program stopped and resumed:
  every byte arrived. A closed or read-only output, and a limit on the file's size, each gave exit code 3.
- Other large shapes: 512 curves of 65,536 rows (4 s, 1.7 GB), ten million slider moves (6 s, 1.5 GB), a
  timeline of over 4 GB (12 s), a million channels in falling order, and a loop of a million follow-ons.

### Bug: `--help` exits with 101 if it can't be written
```
tmp/main --help > /dev/full
```
- **Right answer:** exit code 3, which README.md gives "if the output couldn't be written". A sheet that's
  sent to the same place gets 3.
- **What it did:** exit code 101, and `The program couldn't write its standard output.`

The first review's bug is still there, and is wider than it says. A comment line is also refused after the
other direction marks (U+061C, U+202A to U+202E, U+2066 to U+2069), and after U+FE0F.

### For the owner to decide
1. **A split delay makes a big, busy show over ten times slower.** Two cues that take 16,384 channels to
   full and to 0 were fired in turn, eight times a second for three hours. The last second
   (`--from 10799`) took about 10 s with `delay 0.01`, and over two minutes with `delay 0.01/0.02`.
   README.md warns only of the memory.
2. **Submasters that are up cost time in every frame, even at rest.** With 100 of them over 512 channels,
   `--to 10800 --channels 1` took 65 s, and 3 s with their sliders down.
3. **Two good timelines may be refused once they're joined.** If each begins with a byte-order mark, as
   some Windows editors write, and the second's first line is `5 go a`, the message reads as
   `'5' isn't a time`. The mark is between the quotes, but can't be seen.
4. **Names that look the same can be different cues.** A second `cue a`, with a no-break space after the
   `a`, isn't reported as a repeat, and `go a` fires only the first. Likewise, a cue `café` isn't found if
   the timeline spells the `é` as `e` and a combining accent.
5. **A file that's filled with zeros from inside a comment passes for a whole one,** as might happen in a
   crash. A timeline of `# act one` and 4,096 zero bytes gives one dark frame, with exit code 0.
6. **`--fps 29.97` is refused,** so a sheet can't match video at that rate. README.md says "from 1 to
   1000", and not that it must be a whole number.
