// Who is with whom. Groups aren't stored: they're read off the riders' clocks, so they split and
// merge as the gaps open and close.
part proofs/groups

import ./roster { RiderId, field_size }

pub const contact_ms = 3_000  // A longer gap between two riders ends a group.

// When each rider passed the same point on the road, by id.
pub type Clocks = [Size; field_size]
pub type Group = List<RiderId>

// Each rider is at or behind the one before him, and in contact with him.
pub spec fn is_unbroken(group: [RiderId], clocks: Clocks) -> Bool {
  every at in 1..group.size { 0 <= clocks[group[at]] - clocks[group[at - 1]] <= 3_000 }
}

// What it means for two riders to be in the same group: from when one of them passes until the
// other does, three seconds never go by without a rider.
pub spec fn are_together(clocks: Clocks, a: RiderId, b: RiderId) -> Bool {
  every ms in min(clocks[a], clocks[b])..max(clocks[a], clocks[b]) {
    has_rider_soon_after(clocks, ms)
  }
}

spec fn has_rider_soon_after(clocks: Clocks, ms: Int) -> Bool {
  any clock in clocks { ms < clock <= ms + 3_000 }
}

// Each rider is in a group, no group lists him twice, and each group is more than three seconds
// behind all that come before it. So no rider is in two.
pub spec fn is_split_of(groups: [Group], clocks: Clocks) -> Bool {
  has_everyone(groups)
    and groups.all(group => group.size > 0 and is_unbroken(group, clocks) and has_no_repeats(group))
    and are_apart(groups, clocks)
}

spec fn has_everyone(groups: [Group]) -> Bool {
  every id: RiderId {
    any group in groups { group.has(id) }
  }
}

pub spec fn has_no_repeats(ids: [RiderId]) -> Bool {
  every j in 0..ids.size {
    every i in 0..j { ids[i] != ids[j] }
  }
}

spec fn are_apart(groups: [Group], clocks: Clocks) -> Bool {
  every behind in 0..groups.size {
    every ahead in 0..behind {
      every a in groups[ahead] {
        every b in groups[behind] { clocks[a] + 3_000 < clocks[b] }
      }
    }
  }
}

// Lists the groups from the front of the race, and each group's riders from its front.
pub fn on_road(clocks: Clocks) -> List<Group> {
  // Everyone is listed, and nobody twice.
  claim is_permutation(result.flat_map(group => group), roster.everyone())
  claim is_split_of(result, clocks)

  ids = roster.everyone().sorted_by(id => clocks[id])
  prove every id: RiderId { ids.has(id) } by { prove roster.everyone()[id] == id }
  var groups = List<Group>(), group: Group = [ids[0]]
  for at in 1..field_size {
    invariant group.size > 0 and group[group.size - 1] == ids[at - 1] and is_unbroken(group, clocks)
    invariant group.size <= at and group == ids[at - group.size..at]
    invariant groups.flat_map(each => each) + group == ids[..at]

    invariant every earlier in groups {
      every id in earlier { clocks[id] + 3_000 < clocks[group[0]] }
    }

    invariant every i in 0..at - group.size {
      any earlier in groups { earlier.has(ids[i]) }
    }

    if clocks[ids[at]] - clocks[ids[at - 1]] > contact_ms { groups.push(group.take()) }
    group.push(ids[at])
  }

  groups.push(group)
  groups
}

// Returns the position of a rider's group.
pub fn find(groups: [Group], id: RiderId) -> Int {
  claim 0 <= result < groups.size and groups[result].has(id)

  groups.find_where(group => group.has(id)) else panic("every rider is in a group")
}
