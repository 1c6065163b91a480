// When a cue's channels set off, how long they take, and when its follow-on is fired.
import server/scenarios
import ../main { expect_mistake, expect_rows, with_files }

// Split times

test "a crossfade has its own delay and fade each way" with scenarios {
  cues = """
    channels day night
    cue day
      day @ 60000
    cue night delay 0/1 fade 2/4
      day @ 0
      night @ 40000
    """
  with_files(cues, "0 go day\n1 go night\n", () => {
    expect_rows("--fps 1", [
      "frame,seconds,day,night",
      "0,0.000,60000,0",
      "1,1.000,60000,0",
      "2,2.000,60000,20000",
      "3,3.000,45000,40000",
      "4,4.000,30000,40000",
      "5,5.000,15000,40000",
      "6,6.000,0,40000",
    ])
  })
}

test "the delay is chosen at the firing and the fade as it ends, under any submaster"
    with scenarios {
  cues = """
    channels 1 2 3
    cue sunrise fade 6
      1 @ 60000
    cue cloud fade 4/2 delay 2/9
      1 @ 20000
      2 @ 8000
      3 @ 0
    sub flash
      2 @ 50000
    """
  with_files(cues, "0 go sunrise\n0 sub flash @ 100%\n1 go cloud\n4 sub flash @ 0\n", () => {
    expect_rows("--fps 1", [
      "frame,seconds,1,2,3",
      "0,0.000,0,50000,0",
      "1,1.000,10000,50000,0",
      "2,2.000,20000,50000,0",
      "3,3.000,30000,50000,0",
      "4,4.000,25000,2000,0",
      "5,5.000,20000,4000,0",
      "6,6.000,20000,6000,0",
      "7,7.000,20000,8000,0",
    ])
  })
}

test "times are chosen after the takeovers that come first at the same moment" with scenarios {
  cues = """
    channels 1 2
    cue flash
      1 @ 60000
      2 @ 30000 delay 3
    cue settle delay 0/2 fade 1/2
      1 @ 20000
      2 @ 10000
    cue last fade 5/2
      2 @ 20000
    """
  with_files(cues, "3 go last\n0 go flash\n0 go settle\n", () => {
    expect_rows("--fps 1", [
      "frame,seconds,1,2",
      "0,0.000,60000,0",
      "1,1.000,60000,10000",
      "2,2.000,60000,10000",
      "3,3.000,40000,30000",
      "4,4.000,20000,25000",
      "5,5.000,20000,20000",
    ])
  })
}

test "a later line at the same moment doesn't change the delay, but does change the fade"
    with scenarios {
  cues = "channels a\ncue half delay 1/9 fade 9/2\na @ 400\ncue on\na @ 800"
  with_files(cues, "0 go half\n0 go on", () => {
    expect_rows("--fps 1", [
      "frame,seconds,a", "0,0.000,800", "1,1.000,800", "2,2.000,600", "3,3.000,400",
    ])
  })
}

test "two firings of a cue that wait together each keep their own delay" with scenarios {
  cues = "channels a\ncue half delay 4/1\na @ 400\ncue on\na @ 800"
  with_files(cues, "0 go half\n1 go on\n1 go half\n3 go on", () => {
    expect_rows("--fps 1", [
      "frame,seconds,a", "0,0.000,0", "1,1.000,800", "2,2.000,400", "3,3.000,800", "4,4.000,400",
    ])
  })
}

// A channel's own times

test "a level's own time replaces both halves of the cue's" with scenarios {
  cues = """
    channels 1 2 3 lamp
    cue enter delay 1 fade 4/30
      1 @ 40000
      2-3 @ 10000 fade 2/20 delay 0.5
      lamp @ 100% fade 0
    """
  with_files(cues, "0 go enter\n", () => {
    expect_rows("--fps 1", [
      "frame,seconds,1,2,3,lamp",
      "0,0.000,0,0,0,0",
      "1,1.000,0,2500,2500,65535",
      "2,2.000,10000,7500,7500,65535",
      "3,3.000,20000,10000,10000,65535",
      "4,4.000,30000,10000,10000,65535",
      "5,5.000,40000,10000,10000,65535",
    ])
  })
}

test "a submaster's stored level can't have a time" with scenarios {
  cues = """
    channels 1
    cue up
      1 @ 100% fade 2/3
    sub wash
      1 @ 50% fade 2
    """
  with_files(cues, "0 go up\n", () => {
    expect_mistake("cues:5: a submaster's level can't have a time")
  })
}

// Follow-ons

test "a follow-on ties like a line beneath the firing that caused it" with scenarios {
  cues = """
    channels 1 2 3
    cue glow fade 2
      2 @ 20000
    cue strike delay 1 follow 2 flash fade 4
      1 @ 40000
    cue flash follow 0 glow
      2 3 @ 60000
    cue hold
      3 @ 5000
    """
  with_files(cues, "0 go strike\n2 go hold\n", () => {
    expect_rows("--fps 1", [
      "frame,seconds,1,2,3",
      "0,0.000,0,0,0",
      "1,1.000,0,0,0",
      "2,2.000,10000,60000,5000",
      "3,3.000,20000,40000,5000",
      "4,4.000,30000,20000,5000",
      "5,5.000,40000,20000,5000",
    ])
  })
}

test "a loop is refused at its first heading, even if it's never fired" with scenarios {
  cues = """
    channels 1
    cue intro follow 1 off
    cue on follow 1 off
      1 @ 100%
    cue off follow 1 on
      1 @ 0
    """
  with_files(cues, "", () => {
    expect_mistake("cues:3: the follow-ons from cue 'on' loop back to it")
  })
}

test "a follow-on may fire at the latest time, but not after it" with scenarios {
  cues = """
    channels 1
    cue a follow 1 b
    cue b follow 1 c
    cue c
      1 @ 100%
    """
  with_files(cues, "999999999998 go a\n999999999998.001 go a\n", () => {
    expect_mistake("timeline:2: the follow-on 'c' would fire after 1000000000000 seconds")
  })
}
