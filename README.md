# cuefade

cuefade is a command for lighting designers. It works out how bright every stage light is in every frame
of a show, even while fades overlap and interrupt one another.

- A **channel** controls a light. Its **level** is its brightness, as a 16-bit number from 0 to 65535.
- A **cue** tells some channels to fade to new levels, after a delay. The operator *fires* it, often before
  the last cue has finished. It then *takes over* each of its channels from wherever that has got to.
- A **submaster** is a slider that scales a stored group of levels. A channel gets the highest level that
  the cues or any submaster give it.
- A **dimmer curve** is a table that turns that level into the one that's put out, to suit the lamp.

You give cuefade a *cue file*, which describes those four, and a *timeline*, which says when cues are fired
and sliders are moved. It prints a *sheet* as CSV, with a row for each frame and a column for each channel.
Its calculation of the levels is proved, but its reading of the files is mostly only tested. See
[What's proved and what's tested](#whats-proved-and-whats-tested).

## A first show
The cue file examples/dawn.cues has two cues, a submaster and a curve.
```
channels 1 2 3 lamp

cue sunrise fade 4
  1-3 @ 60000

cue cloud delay 0.5 fade 1   # takes channel 2, and leaves the others to the sunrise
  2 @ 10000

sub lightning
  3 lamp @ 100%

curve lamp                   # this one is slow to come up
  0    -> 0
  50%  -> 25%
  100% -> 100%
```

The timeline examples/dawn.timeline fires both cues, and then flashes the lightning. Times are in seconds.
```
0    go sunrise
1    go cloud
2    sub lightning @ 100%
2.5  sub lightning @ 0 fade 1
```

To build the command and play that show at two frames a second, run these from the project's folder.
```
stet build -o tmp/cuefade
tmp/cuefade examples/dawn.cues examples/dawn.timeline --fps 2
```
```
frame,seconds,1,2,3,lamp
0,0.000,0,0,0,0
1,0.500,7500,7500,7500,0
2,1.000,15000,15000,15000,0
3,1.500,22500,22500,22500,0
4,2.000,30000,16250,65535,65535
5,2.500,37500,10000,65535,65535
6,3.000,45000,10000,45000,16384
7,3.500,52500,10000,52500,0
8,4.000,60000,10000,60000,0
```

Channel 1 follows the sunrise all the way. The cloud's delay ends at 1.5 seconds, so it takes channel 2 over
from 22500. At 2 seconds the lightning outshines the sunrise on channel 3, until its slider comes down. At
3 seconds that slider is halfway, which the lamp's curve turns into a quarter.

## Running it
The command is `cuefade CUES TIMELINE`, with any of these options.

| Option | Meaning |
|-|-|
| `--fps N` | Frames a second: a whole number from 1 to 1000, so not 29.97. The default is 44. Frame 0 is at time 0. |
| `--from SECONDS` | Start with the first frame at or after this time. The default is 0. |
| `--to SECONDS` | End with the first frame at or after this time. By default, that's when every cue has been fired, every channel's delay has ended and everything has landed. |
| `--channels LIST` | Print only these channels, in this order, as in `lamp,1-6,12`. The default is all of them. See [Choosing channels](#choosing-channels). |

It exits with 1 for a mistake in a file, which it reports with the line's number, with 2 for a wrong
option or a file that can't be read as UTF-8, and with 3 if the sheet or the help couldn't be written.

## The cue file
Each line is one of these, and may end with a comment, as in `cue sunrise fade 4  # act one`.
- `channels NAME...` declares channels, before they're used, in the order of the full sheet's columns.
  There can be several such lines. A name is made of ASCII letters, digits, `_` and `.`. It can't be
  `frame` or `seconds`, which name the first two columns.
- `cue NAME [delay SECONDS] [fade SECONDS] [follow SECONDS NEXT]` begins a cue. Those three go in any
  order, and the delay and the fade are 0 if they're left out.
- `sub NAME` begins a submaster.
- `CHANNEL... @ LEVEL` gives levels to the cue or submaster above it. Under a cue, it may end with
  `delay SECONDS`, `fade SECONDS` or both, in either order.
- `curve CHANNEL...` begins a dimmer curve. With no channels, it's for all those that have none of
  their own. Its rows are `REQUESTED -> OUTPUT`, and the requested levels rise from 0 to 100%.

A level is 0 to 65535, or a percentage: **`50` is nearly dark, and `50%` is half.** Times and
percentages have up to three decimal places, and a time is at most 10^12 seconds.

A list of channels may have [ranges](#ranges), such as `1-3`. Beware of a few
[slips that can go unnoticed](#slips-that-can-go-unnoticed).

## The timeline
Each line begins with its time in seconds, and the lines can be in any order. Channels and sliders begin at 0.
- `SECONDS go CUE` fires a cue.
- `SECONDS sub NAME @ LEVEL [fade SECONDS]` moves a submaster's slider. With no fade, it moves at once.

## Timing a cue
A cue can time its rising and falling channels differently, give a channel times of its own, and fire
another cue. The cue file examples/dusk.cues does all three.
```
channels sun moon lamp

cue day follow 1 night
  sun @ 60000

cue night delay 0/1 fade 2/4 follow 4 sleep
  sun  @ 0                   # down: waits 1, and takes 4
  moon @ 40000               # up: starts at once, and takes 2
  lamp @ 100% fade 0         # snaps

cue sleep
  lamp @ 0
```

Its timeline has only the line `0 go day`. The cue `night` follows on at 1 second, and `sleep` at 5.
```
tmp/cuefade examples/dusk.cues examples/dusk.timeline --fps 1
```
```
frame,seconds,sun,moon,lamp
0,0.000,60000,0,0
1,1.000,60000,0,65535
2,2.000,60000,20000,65535
3,3.000,45000,40000,65535
4,4.000,30000,40000,65535
5,5.000,15000,40000,0
6,6.000,0,40000,0
```

**Split times.** In the cue file, a delay or a fade may be `UP/DOWN`: two times in one word. A single
time serves both ways. A channel is going down if its target is below its level, and otherwise up, even
if they're equal. That's the cues' own whole level, before submasters and curves. It's judged twice:
- The delay is chosen as the cue is fired, from the level that it would take over if it had no delay.
  Later events don't change that choice.
- The fade time is chosen as that delay ends, from the level that it really takes over.

**A channel's own times.** A `delay` or a `fade` after a level replaces both halves of the cue's, for
that line's channels. What's left out comes from the cue. A time that no channel uses doesn't lengthen
the sheet, but a cue with no channels lasts through its delay: the up one, if it's split.

**Follow-ons.** With `follow SECONDS NEXT`, each firing fires the cue NEXT that long after the firing,
even if the first cue is still waiting or has been taken over. It's the same as a `go` line directly
beneath the one that caused it. NEXT may be declared above or below, and may have a follow-on of its
own. It's a mistake for follow-ons to loop, even if they're never fired, or to fire after 10^12 seconds.

## Choosing channels
To print only some of the channels, list them after `--channels`.
```
tmp/cuefade examples/dawn.cues examples/dawn.timeline --fps 2 --from 1.5 --to 3 --channels lamp,2
```
```
frame,seconds,lamp,2
3,1.500,0,22500
4,2.000,65535,16250
5,2.500,65535,10000
6,3.000,16384,10000
```

The list is channel names and ranges, with commas between them and no spaces. After `frame` and
`seconds`, the sheet has each item's columns in turn. **A channel that's given twice has one column,**
where it first comes, so `3,1-4` gives 3, 1, 2 and 4.

## How a level is worked out
1. **Cues.** When its own delay ends, each channel that a cue mentions sets off in a straight line from
   the level that its old fade has reached. That happens at the exact time, even between frames. A
   fade is rounded toward its starting level, so it's never on target early. Sliders fade the same way.
   A takeover starts from a whole level, so each one can lose a fraction of a level. That adds up when
   a slow cue is fired over and over: a three-hour fade to full, fired each second, is at 3123 after
   ten minutes and not about 3542, and fired ten times a second, it never leaves 0.
2. **Simultaneous cues.** If delays end together, the cues start in the order they were fired, and
   then in the order of their lines. So the last one wins the channels that they share.
3. **Submasters.** Each contributes its stored level times its slider, rounded to the nearest level.
   The highest contribution from the cues or any submaster wins.
4. **The curve.** The winner is looked up in the channel's curve, if it has one. Between rows the
   curve is a straight line, rounded to the nearest level, with halves going up.

## What's proved and what's tested
The proofs are about the show as it was read. **Reading the files and the options is only tested,** apart
from what's listed as proved. So it's proved that a channel follows the levels, times and curve that
it was given, but only tested that it's given the ones that you wrote. src/rules.stet says what every
level should be at any moment, and each row is proved to have those levels for its frame's exact time.

Proved, for all inputs:
- **Firings.** Every line of the timeline takes effect once. A cue takes each of its channels over once,
  at its firing time plus that channel's delay. If the delay is split, the channel's level at the firing
  chooses the half. Cues that start together go in the order they were fired, and then in the order of
  their lines.
- **Up and down.** A fade that raises a channel takes its up time, and one that lowers it its down time.
- **Follow-ons.** A firing brings exactly its chain of follow-ons, as ordinary firings at the right times.
  The chain is refused just when one would be after 10^12 seconds. That this is done for every `go`
  line is only tested.
- **No jump.** A cue takes each of its channels from the level that the old fade has reached as that
  channel's delay ends. So the cues' level doesn't jump, unless the channel's fade time is 0.
- **Nothing else is disturbed.** A firing has no effect on a channel until that channel's delay ends, and
  none on the channels that the cue doesn't mention, or on sliders. A follow-on counts as a firing of
  its own. Moving a slider never changes the cues' level, or another slider.
- **Landing.** Unless it's taken over, a fade is exactly on target once its time is up, and not before,
  if it had any way to go. It stays within one level of the straight line, and never overshoots or turns
  back. That goes for sliders too. It's about the fade itself: once a submaster or a curve has rounded
  it, the printed level can reach its final value sooner.
- **Submasters.** A channel's output is its curve applied to the highest of the cues' level and each
  submaster's contribution. A contribution is the stored level times the slider, to the nearest level.
- **Curves.** A curve gives exactly its table's output at each row, and the nearest level to the line
  between rows.
- **Frame rates.** A moment has the same levels at every frame rate, whichever other frames are printed.
- **Frames.** There's a row for each frame, in order, with its number, time and levels. They run from the
  first frame at or after `--from` to the first at or after `--to`. With no `--to`, they stop as soon as
  every cue has been fired, every delay that's used has ended and everything has landed. No light would
  change after that. There's always at least one row.
- **Numbers.** A word is accepted as a time, a split time or a level exactly when it's well formed and in
  range. It then has the value that's written, with a percentage rounded to the nearest level.
- **Ranges.** A range between two numbers has exactly the numbered channels declared so far from the
  first value to the last, in whatever order they were declared. They go by rising value, and equal
  values in the order declared. Any other range has the channels declared from its first through its
  last, in order. The proof starts from the two ends, so getting those from `FIRST-LAST` is only tested.
- **Columns.** No two columns have the same name, and each channel's column has that channel's name and
  levels. Choosing channels never changes which frames are printed. That the columns are the ones that
  you listed, in your order, is only tested.
- **Mistakes.** If a mistake is found in either file or in the list of channels, nothing is printed on
  standard output. The list is only checked once both files have been accepted.
- **Zero bytes.** A file that has one is never accepted. The line that's reported is only tested.
- **Names.** No cue or submaster of an accepted file has an invisible or a control character in its
  name, going by the Unicode tables of Stet's library.

Only tested:
- **Reading the files.** That covers:
  - splitting them into lines, words and comments;
  - giving each level, time, curve and follow-on to the right cue or channel, and only once;
  - letting a channel's own times replace the cue's, and its own curve the one for all;
  - finding each mistake and its line, such as a backward range or a loop of follow-ons.

  The readers are compared with separate plain ones on a pair of files that's damaged by single slips at
  every character, word and line, and by generated mixes of those. Ranges are also tried among channels
  that are declared in generated orders, the rule for `#` on every short line from a small alphabet, and
  loops on every way to link five cues. Every invisible character is tried as indentation, and in names.
- **Reading the list of channels,** and refusing it at its first wrong item. It's compared with a plain
  model, on generated lists and orders of declaration.
- **The command itself:** reading the other options, printing the header and the rows, the messages and
  the exit codes.
- **That a run finishes.** The proofs don't rule out a panic. Array indexes, integer overflow and the rule
  that playback never goes back are checked at run time, where the compiler hasn't settled them.

The tests also compare the output with a slow, separate model: whole sheets of short generated shows,
and parts of shows that last up to thousands of years, at any frame rate. A script plays a three-hour
show of 512 channels, which takes about 10 seconds and 50 MB. Another has a limit on the time for one
channel of a big rig. Speed is only tested.

## Fine points
### Ranges
Wherever channels are listed, `FIRST-LAST` is a range. Both ends must be declared above it, and it
can't run backward.
- If both ends are only digits, it goes by number. `1-6` is every channel declared above whose name is
  only digits, with a value from 1 to 6, in whatever order they were declared. It skips numbers that
  aren't declared, and never has `house`, `2a` or `1.5`. `7` and `07` are two channels: a plain `7` is
  just the one, but a range that covers 7 has both, even `7-7`.
- Any other range, such as `3-lamp`, is the channels that were declared from the first through the last.

### The list after `--channels`
A range has the channels that it would have on the last line of the cue file. Between two numbers, its
columns go by rising value, and equal values, such as `7` and `07`, go in the order declared. Any other
range's columns go in the order declared.

The option only chooses columns. With no `--to`, the sheet still ends when the whole show does, so sheets
of different channels line up row for row.

A name or a range's end that isn't declared, a range that runs backward, an empty item and an empty
list are each a wrong option, and the message quotes the first item at fault. The list is checked after
both files, so a mistake in either is reported first.

### Comments
In both files, a line whose first visible character is `#` is a comment. After other words, a comment
begins with a `#` that stands alone, with white space before it, and white space or the line's end after
it. A comment may have more `#`s, but any other is a mistake, as in `LX#1`, `LX #1` or `fade 3 ## slow`.

### Slips that can go unnoticed
- **`cue LX # 1 fade 3` is a cue `LX` and a comment,** so it has no fade. Likewise, `curve # 2` is the
  curve for all channels.
- **Levels under a commented-out heading go to the heading above,** so comment them out too.
- **A file that's cut short may be accepted,** since a last line needs no line ending. If `1 @ 100%` loses
  its `%`, it gives level 100, which is nearly dark.

### Names
A cue's or a submaster's name may be in any alphabet, but it's a mistake for it to have a control
character or an *invisible* one: one that Unicode lists as white space or as default ignorable, such as a
no-break space or a direction mark. The message gives the first one's code, as in `U+00A0`. Otherwise
**names are compared exactly as written,** so two can still look alike: `é` as one character isn't the
same as `e` with a combining accent.

### Line endings and invisible characters
In both files, lines end with LF or CR LF. Invisible characters at the start of a line, such as a direction
mark or a byte-order mark, are indentation, which is ignored. A line that has nothing else is blank.
A vertical tab, or Unicode's next-line, line or paragraph separator, is a mistake even there.

A zero byte (`U+0000`), as a crash can leave, is a mistake anywhere in either file, even in a comment.

### Time and memory
Each frame works out only the chosen channels, and the submasters that have them. One channel of 16,384 in
a three-hour fade takes about a tenth of a second. A firing still takes over all of its cue's channels,
chosen or not.

**Split delays, and submasters that are up, cost time in a big show.** A big cue that's fired often can
take over ten times as long with a split delay. A submaster that's up costs time in every frame for each
of its channels that's printed, even while its slider is at rest.

Memory grows with the number of levels that the cues and submasters store: 1,000 cues that each set 16,384
channels take about 0.8 GB. It also grows with the firings, follow-ons included, and with the number of
different times in each cue that's fired, even past `--to`: 10,000 firings of a cue whose 512 channels
each have their own split delay take 1.6 GB.

## Finding your way in the code
| Job | Where it is in src/ |
|-|-|
| The command and its options | main, channel_list |
| Reading the files into a `Show` and its events | cue_file and timeline_file, which use syntax, clauses, names, roster, curve_reader, follow_links and follow_on |
| Playing the show | schedule, playback, desk and groups, which use fade, level and curve |
| Writing the sheet | sheet, columns |
| What the levels should be, and what follows from that | rules, and then firing, ending and any_rate |

A module's tests are beside it. The command's are in src/main.tests and, by topic, in src/end_to_end/, and
the scripts in test/ try the built program. The rules, the plain readers in src/plain_reader.tests and the
slow model in src/sheet.tests must stay separate from the code that they check.

To check everything, run `stet prove --thorough` and then `stet test --thorough --scripts`. NOTES.md has the
rules that must always hold, and the smaller ones that aren't given here.
