// Finds the channels that a name or a range stands for.
import sorted { SortedMap }
import ./number_key { NumberKey }

// The channels that have been declared, in order.
pub type Roster {
  pub readonly names: Set<Text> = Set(),
  numbered: SortedMap<NumberKey, List<Size>> = SortedMap.new(),  // 7 and 07 share a key.
}
  claim @has_numbers_filed()

// Every numbered channel is filed under its own key, and nothing else is filed.
spec fn Roster.has_numbers_filed(self) -> Bool {
  @numbered.is_valid()
    and (every position, name in @names.keys() {
      if number_key.of(name) is some(key) {
        @numbered.get(key) is some(positions) and positions.has(position)
      }
    })
    and every entry in @numbered.entries() {
      every position in entry.value {
        position < @names.size and number_key.of(@names.keys()[position]) == entry.key
      }
    }
}

// Why a word stands for no channels.
pub type Fault = undeclared(name: Text) | backward

pub fn Roster.new() -> Roster { Roster {} }

pub fn Roster.add(edit self, name: Str) {
  require not @names.has(name)

  position = @names.size
  @names.add(name)
  if number_key.of(name) is some(key) {
    _ = @numbered.put(key, (@numbered.get(key) else []) + [position])
  }
}

fn Roster.channel(self, name: Str) -> Size {
  @names.position(name) else fail Fault.undeclared(name)
}

// A range between two numbers goes by value, and any other by the order of the declarations. It's
// empty only if it runs backward.
fn Roster.range(self, first_name: Str, last_name: Str) -> List<Size> {
  claim succeeds == (@names.has(first_name) and @names.has(last_name))
  claim if succeeds
      and number_key.of(first_name) is some(low)
      and number_key.of(last_name) is some(high) {
    every position, name in @names.keys() {
      result.has(position) == (number_key.of(name) is some(key) and low <= key <= high)
    }
  }

  claim if succeeds {
    every channel in result { channel < @names.size }
  }

  (first, last) = (@channel(first_name), @channel(last_name))
  var channels = List<Size>()
  if number_key.of(first_name) is some(low) and number_key.of(last_name) is some(high) {
    between = @numbered.iter().at_least(low).at_most(high)
    spec all = between.entries()
    for at, entry in between {
      invariant _rest.is_valid() and at <= all.size and _rest.remaining() == all[at..]
      invariant every position in channels {
        any i in 0..at { all[i].value.has(position) }
      }

      invariant every i in 0..at {
        every position in all[i].value { channels.has(position) }
      }

      channels.extend(entry.value)
    }
  } else {
    for channel in first..=last { channels.push(channel) }
  }

  channels
}

// Returns the channels of a word, which is a name or FIRST-LAST.
pub fn Roster.select(self, word: Str) -> List<Size> {
  claim if succeeds {
    every channel in result { channel < @names.size }
  }

  (first_name, some(last_name)) = word.cut('-') else return [@channel(word)]
  channels = @range(first_name, last_name)
  if channels.is_empty() { fail Fault.backward }
  channels
}
