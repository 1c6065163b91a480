#!/bin/sh
# Plays a three-hour show of 512 channels through the built program, $PROGRAM: about 240 million
# levels. Channel 512 fades for the whole show, while 2,000 cues and 20 submasters work the others.
set -eu

awk 'BEGIN {
  for (channel = 1; channel <= 512; channel++) print "channels", channel
  print "cue dawn fade 10800\n512 @ 100%"
  for (cue = 0; cue < 2000; cue++) {
    print "cue", cue, "delay", cue % 3 ".25", "fade", 4 + cue % 11
    for (channel = 1 + cue % 2; channel < 512; channel += 2) print channel, "@", (cue * 7919 + channel * 31) % 65536
  }
  for (s = 0; s < 20; s++) print "sub", s "\n" (1 + s * 20) "-" (100 + s * 20), "@ 60%"
  print "curve 1-511"
  for (row = 0; row <= 255; row++) print row * 257, "->", int(row * row * 65535 / 65025)
}' > cues

awk 'BEGIN {
  print "0 go dawn"
  for (cue = 0; cue < 2000; cue++) print cue * 5, "go", cue "\n" cue * 5, "sub", cue % 20, "@", cue % 101 "% fade 2"
}' > timeline

{ "$PROGRAM" cues timeline; echo $? > code; } | tail -n 2 > played
test "$(cat code)" = 0

printf '475199,10799.977,65534\n475200,10800.000,65535\n' > expected
cut -d, -f1,2,514 played | diff expected -

"$PROGRAM" cues timeline --from 10799.977 | tail -n +2 | diff played -

# A few of its channels have the same rows as the full sheet, and end with it.
"$PROGRAM" cues timeline --from 9990 | cut -d, -f1-8,14 > expected
"$PROGRAM" cues timeline --from 9990 --channels 1-6,12 | cmp expected -
