// Picks out what the submasters store for the channels that a sheet prints. That's done once, so
// that no frame has to look at another channel, or at a submaster that has only others.
import ./level { Level }
import ./show { Look, Show, Submaster }

// A column is a position in the list of channels that are printed.
pub data Stored { column: Size, level: Level }

// Those of a submaster's levels that have a column.
pub data Group { submaster: Size, levels: List<Stored> }

// Whether `levels` has just what the look gives these channels.
spec fn are_stored(levels: [Stored], look: Look, channels: [Size]) -> Bool {
  none_is_made_up = every stored in levels {
    stored.column < channels.size and look.get(channels[stored.column]) == stored.level
  }

  none_is_lost = every column, channel in channels {
    if look.get(channel) is some(level) { levels.has(Stored { column, level }) }
  }

  none_is_made_up and none_is_lost
}

// Whether `groups` has just what the submasters store for these channels.
pub spec fn are_groups(groups: [Group], submasters: [Submaster], channels: [Size]) -> Bool {
  none_is_made_up = every group in groups {
    group.submaster < submasters.size
      and are_stored(group.levels, submasters[group.submaster].look, channels)
  }

  none_is_lost = every i, submaster in submasters {
    are_stored([], submaster.look, channels) or any group in groups { group.submaster == i }
  }

  none_is_made_up and none_is_lost
}

// Whether `columns` gives each of these channels its position, and has no other.
spec fn is_index(columns: [Size?], channels: [Size]) -> Bool {
  (every column, channel in channels { channel < columns.size and columns[channel] == column })
    and every channel, found in columns {
      if found is some(column) { channels.get(column) == channel }
    }
}

// Returns the column of each of the show's channels, if it has one.
fn index(show: Show, channels: [Size]) -> List<Size?> {
  proved require channels.all_distinct(channel => channel)
  claim is_index(result, channels)

  var columns: List<Size?> = List.filled(show.channels.size, none)
  for column, channel in channels { columns[channel] = column }

  columns
}

fn stored_levels(look: Look, columns: [Size?]) -> List<Stored> {
  claim every stored in result {
    any channel, level in look {
      columns.get(channel) == some(some(stored.column)) and level == stored.level
    }
  }

  claim every channel, level in look {
    if columns.get(channel) is some(some(column)) { result.has(Stored { column, level }) }
  }

  look.filter_map((channel, level) => Stored { column: try columns[channel], level })
}

pub fn groups(show: Show, channels: [Size]) -> List<Group> {
  proved require channels.all_distinct(channel => channel)
  claim are_groups(result, show.submasters, channels)
  claim every group in result { not group.levels.is_empty() }

  columns = index(show, channels)
  var found = List<Group>()
  for i, submaster in show.submasters {
    levels = stored_levels(submaster.look, columns)

    // The index goes both ways, so these are the look's levels for just the printed channels.
    prove are_stored(levels, submaster.look, channels)
    if not levels.is_empty() { found.push(Group { submaster: i, levels }) }
  }

  found
}
