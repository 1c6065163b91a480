// The rules for the names of cues and submasters.
import unicode
import ./show { Show }
import ./syntax { Line }

// Whether it has no white space, and no default ignorable or control character.
spec fn is_legible(name: Str) -> Bool {
  every char in name.char_list() {
    not char.is_space()
      and not unicode.is_default_ignorable(char)
      and unicode.category(char) != :control
  }
}

pub spec fn has_legible_names(show: Show) -> Bool {
  (every cue in show.cues { is_legible(cue.name) })
    and every submaster in show.submasters { is_legible(submaster.name) }
}

// Whether looking up a name gives the position of the cue or the submaster that has it.
pub spec fn has_names_indexed(show: Show) -> Bool {
  show.cue_names.keys() == show.cues.map(cue => cue.name)
    and show.submaster_names.keys() == show.submasters.map(submaster => submaster.name)
}

// A character that can't be seen would let two cues, or two submasters, seem to have one name.
pub fn check_name(line: Line, name: Str) {
  claim succeeds == is_legible(name)

  for char in name.char_list() {
    if syntax.is_invisible(char) or unicode.category(char) == :control {
      code = Int(char).hex(4).upper_ascii()
      fail line.mistake("a name can't have the invisible or control character U+{code}")
    }
  }
}
