#!/bin/sh
# Gives the built program, $PROGRAM, 200,000 channels that are declared in a scattered order, and a
# range for each pair of them. It would take minutes if each range looked at every channel.
set -eu

awk 'BEGIN {
  for (i = 0; i < 200000; i++) print "channels", i * 7919 % 200000
  print "cue pairs"
  for (pair = 0; pair < 100000; pair++) print pair * 2 "-" pair * 2 + 1, "@", pair % 65536
}' > cues
echo '0 go pairs' > timeline

awk 'BEGIN {
  printf "frame,seconds"
  for (i = 0; i < 200000; i++) printf ",%d", i * 7919 % 200000
  printf "\n0,0.000"
  for (i = 0; i < 200000; i++) printf ",%d", int(i * 7919 % 200000 / 2) % 65536
  print ""
}' > expected

"$PROGRAM" cues timeline > played
cmp expected played

# A list of about 120 KB, which is near the most that one argument can hold, and then every channel.
list=$(awk 'BEGIN { for (i = 199998; i >= 183000; i -= 2) printf "%d-%d,", i, i + 1 }')
awk 'BEGIN {
  for (i = 199998; i >= 183000; i -= 2) { order[n++] = i; order[n++] = i + 1 }
  for (i = 0; i < 183000; i++) order[n++] = i
  printf "frame,seconds"
  for (i = 0; i < n; i++) printf ",%d", order[i]
  printf "\n0,0.000"
  for (i = 0; i < n; i++) printf ",%d", int(order[i] / 2) % 65536
  print ""
}' > expected

"$PROGRAM" cues timeline --channels "${list}0-199999" > played
cmp expected played
