// Picks out what the submasters store for the channels that a sheet prints. That's done once, so
// that no frame has to look at another channel, or at a submaster that has only others.
import ./level { Level }
import ./show { Look, Show, Submaster }

// A column is a position in `chosen`, the list of channels that are printed.
pub data Stored { column: Size, level: Level }

// Those of a submaster's levels that have a column.
pub data Group { submaster: Size, levels: List<Stored> }

// Whether `levels` has just what the look gives these channels.
spec fn are_stored(levels: [Stored], look: Look, chosen: [Size]) -> Bool {
  none_is_made_up = every stored in levels {
    stored.column < chosen.size and look.get(chosen[stored.column]) == stored.level
  }

  none_is_lost = every column, channel in chosen {
    if look.get(channel) is some(level) { levels.has(Stored { column, level }) }
  }

  none_is_made_up and none_is_lost
}

// Whether `groups` has just what the submasters store for these channels.
pub spec fn are_groups(groups: [Group], submasters: [Submaster], chosen: [Size]) -> Bool {
  none_is_made_up = every group in groups {
    group.submaster < submasters.size
      and are_stored(group.levels, submasters[group.submaster].look, chosen)
  }

  none_is_lost = every i, submaster in submasters {
    are_stored([], submaster.look, chosen) or any group in groups { group.submaster == i }
  }

  none_is_made_up and none_is_lost
}

// Whether `column_of` gives each of these channels its position, and has no other.
spec fn is_index(column_of: [Size?], chosen: [Size]) -> Bool {
  (every column, channel in chosen { channel < column_of.size and column_of[channel] == column })
    and every channel, found in column_of {
      if found is some(column) { chosen.get(column) == channel }
    }
}

// Returns the column of each of the show's channels, if it has one.
fn index(show: Show, chosen: [Size]) -> List<Size?> {
  proved require chosen.all_distinct(channel => channel)
  claim is_index(result, chosen)

  var column_of: List<Size?> = List.filled(show.channels.size, none)
  for column, channel in chosen { column_of[channel] = column }

  column_of
}

fn stored_levels(look: Look, column_of: [Size?]) -> List<Stored> {
  claim every stored in result {
    any channel, level in look {
      column_of.get(channel) == some(some(stored.column)) and level == stored.level
    }
  }

  claim every channel, level in look {
    if column_of.get(channel) is some(some(column)) { result.has(Stored { column, level }) }
  }

  look.filter_map((channel, level) => Stored { column: try column_of[channel], level })
}

pub fn of(show: Show, chosen: [Size]) -> List<Group> {
  proved require chosen.all_distinct(channel => channel)
  claim are_groups(result, show.submasters, chosen)
  claim every group in result { not group.levels.is_empty() }

  column_of = index(show, chosen)
  var found = List<Group>()
  for i, submaster in show.submasters {
    levels = stored_levels(submaster.look, column_of)

    // The index goes both ways, so these are the look's levels for just the chosen channels.
    prove are_stored(levels, submaster.look, chosen)
    if not levels.is_empty() { found.push(Group { submaster: i, levels }) }
  }

  found
}
