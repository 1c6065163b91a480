#!/bin/sh
# Asks the built program, $PROGRAM, for three hours of one channel of a big rig. It would take
# minutes if the other channels cost time in every frame.
set -eu

# In seconds of processor time for each run, which needs one or two at most.
ulimit -t 20

channels() { awk -v n="$1" 'BEGIN { for (i = 1; i <= n; i++) print "channels", i }'; }

# Channel 1 of `cues` has to give the full sheet of `alone`, which has no other channel.
expect_as_alone() {
  "$PROGRAM" alone timeline "$@" > expected
  "$PROGRAM" cues timeline "$@" --channels 1 > played
  test "$(wc -l < played)" -eq 475202
  cmp expected played
}

one_fade() {
  channels "$1"
  printf 'cue up fade 10800\n1-%d @ 100%%\n' "$1"
}
one_fade 1 > alone
one_fade 16384 > cues
echo '0 go up' > timeline
expect_as_alone

washes() {
  channels "$1"
  awk -v n="$1" 'BEGIN { for (s = 1; s <= 100; s++) print "sub", s "\n1-" n, "@", s "%" }'
}
washes 1 > alone
washes 512 > cues
awk 'BEGIN { for (s = 1; s <= 100; s++) print "0 sub", s, "@ 50%" }' > timeline
expect_as_alone --to 10800

# Nor does it matter what the others are doing. Each of 50,000 gets these lines in the cue file and
# in the timeline, with its name for N.
expect_others_free() {
  one_fade 1 > alone
  echo '0 go up' > timeline
  "$PROGRAM" alone timeline > expected
  { for_others 'channels N'; cat alone; for_others "$1"; } > cues
  for_others "$2" >> timeline
  "$PROGRAM" cues timeline --channels 1 > played
  cmp expected played
}

for_others() {
  awk -v lines="$1" 'BEGIN {
    count = split(lines, pieces, "N")
    for (name = 2; name <= 50001; name++) {
      for (i = 1; i < count; i++) printf "%s%d", pieces[i], name
      print pieces[count]
    }
  }'
}

expect_others_free '' ''
expect_others_free 'N @ N delay 1/2 fade 9000' ''
expect_others_free 'cue N fade 9000\nN @ N' '5 go N'
expect_others_free 'curve N\n0 -> N\n100% -> 0' ''
expect_others_free 'sub N\nN @ N' ''
expect_others_free 'sub N\nN @ N' '5 sub N @ 100% fade 9000'
