// A division of the groups, into the days that they play on or the halves or quarters of the
// bracket.
import ./names { Mistake, Names }
import ./rules { Group }

pub type Split { pub readonly parts: Names, pub readonly part_of: Map<Group, Size> = Map() }

pub fn Split.new(noun: Str) -> Split { Split { parts: Names(noun) } }

// Adds a part, given its name and the list of its groups.
pub fn Split.add(edit self, name: Str, groups: Names, list: Str) {
  part = @parts.add(name)
  for group in groups.find_each(list) {
    if @part_of.has(group) {
      fail Mistake { message: "group \"{groups.all[group]}\" already has a {@parts.noun}" }
    }

    @part_of[group] = part
  }
}

// A tournament needn't divide its groups this way, but if it does then every group needs a part.
pub fn Split.check_covers(self, groups: Names) {
  if @parts.all.is_empty() { return }
  for group, name in groups.all {
    if not @part_of.has(group) {
      fail Mistake { message: "group \"{name}\" has no {@parts.noun}" }
    }
  }
}

// No part may have groups in two of `larger`'s parts.
pub fn Split.check_lies_within(self, larger: Split) {
  for part, groups in @part_of.keys().group_by(group => @part_of[group]) {
    if Set.of(groups.filter_map(group => larger.part_of.get(group))).size > 1 {
      fail Mistake {
        message: "{@parts.noun} \"{@parts.all[part]}\" isn't within one {larger.parts.noun}",
      }
    }
  }
}

// Returns the part that each group is in.
pub fn Split.zones(self, group_count: Size) -> List<Size> {
  claim result.size == group_count
  claim every group: Group {
    if group < group_count { @part_of.get(group) == result[group] }
  }

  List.filled_by(group_count, group => @part_of.get(group) else panic("every group has a part"))
}
