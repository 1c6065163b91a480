channels sun moon lamp

cue day follow 1 night
  sun @ 60000

cue night delay 0/1 fade 2/4 follow 4 sleep
  sun  @ 0                   # down: waits 1, and takes 4
  moon @ 40000               # up: starts at once, and takes 2
  lamp @ 100% fade 0         # snaps

cue sleep
  lamp @ 0
