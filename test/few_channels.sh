#!/bin/sh
# Asks the built program, $PROGRAM, for three hours of one channel of a big rig. It would take
# minutes if the other channels cost time in every frame.
set -eu

# In seconds of processor time for each run, which needs one or two at most.
ulimit -t 20

channels() { awk -v n="$1" 'BEGIN { for (i = 1; i <= n; i++) print "channels", i }'; }

# Channel 1 of `cues` has to give the full sheet of `alone`, which has no other channel.
expect_as_alone() {
  "$PROGRAM" alone timeline "$@" > expected
  "$PROGRAM" cues timeline "$@" --channels 1 > played
  test "$(wc -l < played)" -eq 475202
  cmp expected played
}

one_fade() {
  channels "$1"
  printf 'cue up fade 10800\n1-%d @ 100%%\n' "$1"
}
one_fade 1 > alone
one_fade 16384 > cues
echo '0 go up' > timeline
expect_as_alone

washes() {
  channels "$1"
  awk -v n="$1" 'BEGIN { for (s = 1; s <= 100; s++) print "sub", s "\n1-" n, "@", s "%" }'
}
washes 1 > alone
washes 512 > cues
awk 'BEGIN { for (s = 1; s <= 100; s++) print "0 sub", s, "@ 50%" }' > timeline
expect_as_alone --to 10800
