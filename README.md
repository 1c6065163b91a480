# cuefade

Calculates stage lighting levels frame by frame, as delayed fades overlap, interrupt one another and
pass through submasters and dimmer curves. Give it a cue file and a timeline, and it prints every
channel's 16-bit level for every frame, as CSV.

```
stet build -o tmp/cuefade
tmp/cuefade examples/dawn.cues examples/dawn.timeline --fps 2
```
```
frame,seconds,1,2,3,lamp
0,0.000,0,0,0,0
1,0.500,7500,7500,7500,0
2,1.000,15000,15000,15000,0
3,1.500,22500,22500,22500,0
4,2.000,30000,16250,65535,65535
5,2.500,37500,10000,65535,65535
6,3.000,45000,10000,45000,16384
7,3.500,52500,10000,52500,0
8,4.000,60000,10000,60000,0
```

| Option | Meaning |
|-|-|
| `--fps N` | Frames a second, from 1 to 1000. The default is 44. Frame 0 is at time 0. |
| `--from SECONDS` | Start with the first frame at or after this time. The default is 0. |
| `--to SECONDS` | End with the first frame at or after this time. By default, that's when the last cue has started and everything has landed. |

It exits with 1 for a mistake in a file, which it reports with the line's number, with 2 for a wrong
option or a file that can't be read as UTF-8, and with 3 if the output couldn't be written.

## The cue file
```
channels 1 2 3 lamp

cue sunrise fade 4
  1-3 @ 60000

cue cloud delay 0.5 fade 1   # takes channel 2, and leaves the others to the sunrise
  2 @ 10000

sub lightning
  3 lamp @ 100%

curve lamp                   # this one is slow to come up
  0    -> 0
  50%  -> 25%
  100% -> 100%
```

- `channels NAME...` declares channels, before they're used, in the order of the output's columns.
  There can be several such lines. A name is made of ASCII letters, digits, `_` and `.`.
- `cue NAME [delay SECONDS] [fade SECONDS]` begins a cue. Both times are 0 if they're left out.
- `sub NAME` begins a submaster.
- `CHANNEL... @ LEVEL` gives levels to the cue or submaster above it. `1-3` means the channels that
  were declared from `1` through `3`.
- `curve CHANNEL...` begins a dimmer curve. With no channels, it's for all those that have none of
  their own. Its rows are `REQUESTED -> OUTPUT`, and the requested levels rise from 0 to 100%.

A level is 0 to 65535, or a percentage: **`50` is nearly dark, and `50%` is half.** Times and
percentages have up to three decimal places, and a time is at most 10^12 seconds. In both files, `#`
begins a comment, indentation doesn't matter, and lines end with LF or CR LF.

## The timeline
```
0    go sunrise
1    go cloud
2    sub lightning @ 100%
2.5  sub lightning @ 0 fade 1
```

Each line begins with its time in seconds, and the lines can be in any order. `go` fires a cue. `sub`
moves a submaster's slider, at once or with `fade SECONDS`. Channels and sliders begin at 0.

## How a level is worked out
1. **Cues.** When a cue's delay ends, each channel that it mentions sets off in a straight line from
   the level that its old fade has reached. That happens at the exact time, even between frames. A
   fade is rounded toward its starting level, so it's never on target early. Sliders fade the same way.
2. **Simultaneous cues.** If delays end together, the cues start in the order they were fired, and
   then in the order of their lines. So the last one wins the channels that they share.
3. **Submasters.** Each contributes its stored level times its slider, rounded to the nearest level.
   The highest contribution from the cues or any submaster wins.
4. **The curve.** The winner is looked up in the channel's curve, if it has one. Between rows the
   curve is a straight line, rounded to the nearest level, with halves going up.

## What's proved and what's tested
Proved, for all inputs:
- A fade is exactly on target once its time is up, and not before. It stays within one level of the
  straight line, and never overshoots or turns back.
- A cue takes each of its channels from the level that the old fade has reached, so nothing jumps
  unless the fade time is 0. The other channels and the sliders are untouched.
- Given the list of scheduled changes, a frame sees exactly those that have started, each made at its
  own start. So its levels don't depend on which other frames were calculated.
- A channel's output is its curve applied to the highest of the cues' level and each submaster's
  contribution, and a contribution is the nearest level to the exact product.
- A curve gives exactly its table's output at each row, and the nearest level to the line between rows.

Only tested: reading the two files and reporting their mistakes, turning firing times, delays and the
frame rate into that schedule, the order of simultaneous cues, choosing the first and last frames,
and writing the CSV. The tests compare whole outputs with a slow, separate model on generated shows,
and play a three-hour show of 512 channels, which takes about 8 seconds and 50 MB.

Array indexes and integer overflow are checked at run time where the compiler hasn't ruled them out.
