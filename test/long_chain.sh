#!/bin/sh
# Gives the built program, $PROGRAM, a chain of 200,000 follow-ons, whose split delays are all still
# running when the last is fired. It would take minutes if each cue or firing looked at all the others.
set -eu

chain() {
  awk -v ending="$1" 'BEGIN {
    print "channels fired late"
    for (i = 0; i < 200000; i++) {
      print "cue", i, "follow 1", i + 1, "delay 200000/300000"
      print "fired @", i % 65536, "delay 0\nlate @", i % 65536
    }
    print "cue 200000", ending
  }' > cues
}
echo '0 go 0' > timeline

chain ''
printf 'frame,seconds,fired,late\n399998,399998.000,3391,3390\n399999,399999.000,3391,3391\n' > expected
"$PROGRAM" cues timeline --fps 1 --from 399998 > played
diff expected played

chain 'follow 0 100000'
code=0
"$PROGRAM" cues timeline > played 2> err || code=$?
test "$code" = 1
test ! -s played
echo "cuefade: cues:300002: the follow-ons from cue '100000' loop back to it" | diff - err
