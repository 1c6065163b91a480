// Finds the channels that a name or a range stands for.
import sorted { SortedMap }
import ./number_key { NumberKey }

// The channels that have been declared, in order.
pub type Roster {
  pub readonly names: Set<Text> = Set(),
  numbered: SortedMap<NumberKey, List<Size>> = SortedMap.new(),  // 7 and 07 share a key.
}
  claim @has_numbers_filed()
  claim every entry in @numbered.entries() { is_rising(entry.value) }

spec fn is_rising(positions: [Size]) -> Bool {
  every j in 0..positions.size {
    every i in 0..j { positions[i] < positions[j] }
  }
}

// Every numbered channel is filed under its own key, and nothing else is filed.
spec fn Roster.has_numbers_filed(self) -> Bool {
  @numbered.is_valid()
    and (every position, name in @names.keys() {
      if number_key.of(name) is some(key) {
        @numbered.get(key) is some(positions) and positions.has(position)
      }
    })
    and every entry in @numbered.entries() {
      every position in entry.value {
        position < @names.size and number_key.of(@names.keys()[position]) == entry.key
      }
    }
}

// Why a word stands for no channels.
pub type Fault = undeclared(name: Text) | backward

pub fn Roster.new() -> Roster { Roster {} }

pub fn Roster.add(edit self, name: Str) {
  require not @names.has(name)

  position = @names.size
  @names.add(name)
  if number_key.of(name) is some(key) {
    _ = @numbered.put(key, (@numbered.get(key) else []) + [position])
  }
}

fn Roster.channel(self, name: Str) -> Size {
  @names.position(name) else fail Fault.undeclared(name)
}

spec fn Roster.key(self, channel: Size) -> NumberKey? {
  number_key.of(try @names.keys().get(channel))
}

// Whether the channels go by rising value, and equal values in the order declared.
spec fn Roster.goes_by_value(self, channels: [Size]) -> Bool {
  every j in 0..channels.size {
    every i in 0..j {
      @key(channels[i]) is some(earlier)
        and @key(channels[j]) is some(later)
        and (earlier < later or (earlier == later and channels[i] < channels[j]))
    }
  }
}

// Returns the channels whose names are numbers from `low` to `high`.
fn Roster.between(self, low: NumberKey, high: NumberKey) -> List<Size> {
  claim every channel: Size {
    result.has(channel) == (@key(channel) is some(key) and low <= key <= high)
  }

  claim @goes_by_value(result)

  var channels = List<Size>()
  between = @numbered.iter().at_least(low).at_most(high)
  spec all = between.entries()
  prove every j in 0..all.size {
    every i in 0..j { all[i].key < all[j].key }
  }

  prove every entry in all {
    low <= entry.key <= high
      and is_rising(entry.value)
      and every channel in entry.value { @key(channel) == entry.key }
  }

  for at, entry in between {
    invariant _rest.is_valid() and at <= all.size and _rest.remaining() == all[at..]
    invariant every channel in channels {
      at > 0 and @key(channel) is some(key) and low <= key <= all[at - 1].key
    }

    invariant every i in 0..at {
      every position in all[i].value { channels.has(position) }
    }

    // Each entry's key is above all those before it, so adding its channels keeps the order.
    invariant @goes_by_value(channels)

    prove entry == all[at]
    proof stays_by_value(self, channels, entry.value, entry.key)
    channels.extend(entry.value)
  }

  channels
}

proof fn stays_by_value(roster: Roster, done: [Size], next: [Size], key: NumberKey) {
  require roster.goes_by_value(done), is_rising(next)
  require every channel in done { roster.key(channel) is some(earlier) and earlier < key }
  require every channel in next { roster.key(channel) == key }
  claim roster.goes_by_value(done + next)
}

// A range between two numbers goes by value, and any other by the order of the declarations. It's
// empty only if it runs backward.
fn Roster.range(self, first_name: Str, last_name: Str) -> List<Size> {
  claim succeeds == (@names.has(first_name) and @names.has(last_name))
  claim if succeeds
      and number_key.of(first_name) is some(low)
      and number_key.of(last_name) is some(high) {
    every position, name in @names.keys() {
      result.has(position) == (number_key.of(name) is some(key) and low <= key <= high)
    }
  }

  claim if succeeds {
    every channel in result { channel < @names.size }
  }

  claim if succeeds {
    if number_key.of(first_name) is not none and number_key.of(last_name) is not none {
      @goes_by_value(result)
    } else {
      @names.position(first_name) is some(start)
        and @names.position(last_name) is some(end)
        and result.size == max(end - start + 1, 0)
        and every i, channel in result { channel == start + i }
    }
  }

  (first, last) = (@channel(first_name), @channel(last_name))
  if number_key.of(first_name) is some(low) and number_key.of(last_name) is some(high) {
    return @between(low, high)
  }

  List.filled_by(max(last - first + 1, 0), i => first + i)
}

// Returns the channels of a word, which is a name or FIRST-LAST.
pub fn Roster.select(self, word: Str) -> List<Size> {
  claim if succeeds {
    every channel in result { channel < @names.size }
  }

  (first_name, some(last_name)) = word.cut('-') else return [@channel(word)]
  channels = @range(first_name, last_name)
  if channels.is_empty() { fail Fault.backward }
  channels
}
