// A sheet's columns: two fixed ones, and then one for each chosen channel. Throughout the program,
// `chosen` lists those channels, by their positions in the show, in the order that they're printed.
import ./show { Show }

// The columns that come before the channels'.
pub const fixed_columns: List<Text> = ["frame", "seconds"]

// The choice that gives the full sheet.
pub fn all_channels(show: Show) -> List<Size> {
  claim result.size == show.channels.size and every i, channel in result { channel == i }

  List.filled_by(show.channels.size, channel => channel)
}

pub fn column_names(show: Show, chosen: [Size]) -> List<Text> {
  claim result.size == 2 + chosen.size and result[..2] == fixed_columns
  claim every i, channel in chosen { show.channels.get(channel)?.name == result[2 + i] }
  claim if has_own_names(show) and chosen.all_distinct(channel => channel) {
    result.all_distinct(name => name)
  }

  fixed_columns + chosen.map(channel => show.channels[channel].name)
}

// Whether each channel has a name of its own, which isn't a fixed column's.
pub spec fn has_own_names(show: Show) -> Bool {
  show.channels.all_distinct(channel => channel.name)
    and every channel in show.channels { not fixed_columns.has(channel.name) }
}
