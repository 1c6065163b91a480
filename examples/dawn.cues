channels 1 2 3 lamp

cue sunrise fade 4
  1-3 @ 60000

cue cloud delay 0.5 fade 1   # takes channel 2, and leaves the others to the sunrise
  2 @ 10000

sub lightning
  3 lamp @ 100%

curve lamp                   # this one is slow to come up
  0    -> 0
  50%  -> 25%
  100% -> 100%
