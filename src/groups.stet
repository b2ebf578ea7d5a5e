// Who is with whom. Groups aren't stored: they're read off the riders' clocks, so they split and
// merge as the gaps open and close.
import ./roster { RiderId, field_size }

pub const contact_ms = 3_000  // A longer gap between two riders ends a group.

// When each rider passed the same point on the road, by id.
pub type Clocks = [Size; field_size]
pub type Group = List<RiderId>

// Each rider is at or behind the one before him, and in contact with him.
pub spec fn is_unbroken(group: [RiderId], clocks: Clocks) -> Bool {
  every at in 1..group.size { 0 <= clocks[group[at]] - clocks[group[at - 1]] <= 3_000 }
}

// Lists the groups from the front of the race, and each group's riders from its front.
pub fn on_road(clocks: Clocks) -> List<Group> {
  claim every group in result { group.size > 0 and is_unbroken(group, clocks) }

  ids = roster.everyone().sorted_by(id => clocks[id])
  var groups = List<Group>(), group: Group = [ids[0]]
  for at in 1..field_size {
    invariant group.size > 0 and group[group.size - 1] == ids[at - 1] and is_unbroken(group, clocks)

    if clocks[ids[at]] - clocks[ids[at - 1]] > contact_ms { groups.push(group.take()) }
    group.push(ids[at])
  }

  groups.push(group)
  groups
}

// Returns the position of a rider's group.
pub fn find(groups: [Group], id: RiderId) -> Int {
  groups.find_where(group => group.has(id)) else panic("every rider is in a group")
}
