// Reads the list that follows --channels. README.md describes it.
import ./roster { Fault, Roster }
import ./show { Show }

// An item of the list that stands for no channels.
pub data WrongItem { item: Text, fault: Fault }

pub fn WrongItem.message(self) -> Text {
  problem = match @fault {
    :undeclared(_) if @item.is_empty() => "is empty: expected a channel or a range"
    :undeclared(name) if name == @item => "isn't a declared channel"
    :undeclared(name) => "has an end, '{name}', that isn't a declared channel"
    :backward => "runs backward"
  }

  "'{@item}' {problem}"
}

// Returns each item's channels in turn. One that's given again stays where it first came, so that
// no two columns have the same name.
pub fn parse(list: Str, show: Show) -> List<Size> {
  claim if succeeds { result.all_distinct(channel => channel) }
  claim if succeeds {
    every channel in result { channel < show.channels.size }
  }

  var declared = Roster.new(), chosen = Set<Size>()
  for i, channel in show.channels {
    invariant declared.names.size == i

    declared.add(channel.name)
  }

  for item in list.split(',') {
    chosen.extend(declared.select(item) catch fault { fail WrongItem { item, fault } })
  }

  chosen.into_list()
}
