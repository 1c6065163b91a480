// Reads the `delay`, `fade` and `follow` that may end a cue's heading or a line of levels.
import ./level { Level }
import ./show { Times }
import ./syntax { Line }

// The words after each keyword that a line has.
pub data Clauses { delay: Str? = none, fade: Str? = none, follow: (Str, Str)? = none }

// Returns none if a keyword is unknown, repeated or short of words.
pub fn Clauses.of(words: [Str]) -> Clauses? {
  var clauses = Clauses {}, rest = words
  while not rest.is_empty() {
    match rest {
      ["delay", time, ..] if clauses.delay is none => clauses.delay = time
      ["fade", time, ..] if clauses.fade is none => clauses.fade = time
      ["follow", time, next, ..] if clauses.follow is none => clauses.follow = (time, next)
      else => return none
    }

    rest = if rest[0] == "follow" { rest[3..] } else { rest[2..] }
  }

  clauses
}

// A time that the line leaves out comes from `others`.
pub fn Clauses.times(self, line: Line, others: Times) -> Times {
  Times {
    delay: if @delay is some(word) { line.split_seconds(word) } else { others.delay },
    fade: if @fade is some(word) { line.split_seconds(word) } else { others.fade },
  }
}

// Reads what comes after a line's '@'.
pub fn read_setting(line: Line, setting: Str) -> (Level, Clauses) {
  // Unless a keyword comes second, all of it is taken for the level, so that a mistake quotes the
  // whole of `50% slowly`. Looking ahead also spares most lines from building a list of words.
  if setting.words().get(1) is not some("delay" | "fade" | "follow") {
    return (line.level(setting), Clauses {})
  }

  words = setting.words().list()
  clauses = Clauses.of(words[1..])
    else fail line.mistake("expected 'CHANNEL... @ LEVEL [delay SECONDS] [fade SECONDS]'")
  if clauses.follow is not none { fail line.mistake("'follow' belongs on a 'cue' line") }
  (line.level(words[0]), clauses)
}
