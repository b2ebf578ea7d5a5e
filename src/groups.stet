// Who is with whom. Groups aren't stored: they're read off the riders' clocks, so they split and
// merge as the gaps open and close.
part proofs/groups

import ./roster { RiderId, field_size, team_of }

pub const contact_ms = 3_000  // A longer gap between two riders ends a group.

// Who sets off together. A starter is the whole field, a team or one rider, and never meets
// another.
pub type Start = mass | teams | singles

pub fn Start.starter_of(self, id: RiderId) -> Int {
  match self {
    :mass => 0
    :teams => team_of(id)
    :singles => id
  }
}

pub fn Start.joins(self, a: RiderId, b: RiderId) -> Bool { @starter_of(a) == @starter_of(b) }

// When each rider passed the same point on the road, by id. Each is timed from his own start.
pub type Clocks = [Size; field_size]
pub type Group = List<RiderId>

// Each rider is at or behind the one before him, and in contact with him.
pub spec fn is_unbroken(group: [RiderId], clocks: Clocks, start: Start) -> Bool {
  every at in 1..group.size {
    start.joins(group[0], group[at]) and 0 <= clocks[group[at]] - clocks[group[at - 1]] <= 3_000
  }
}

// What it means for two riders to be in the same group: they started together, and from when one of
// them passes until the other does, three seconds never go by without a rider who started with
// them.
pub spec fn are_together(clocks: Clocks, start: Start, a: RiderId, b: RiderId) -> Bool {
  start.joins(a, b) and every ms in min(clocks[a], clocks[b])..max(clocks[a], clocks[b]) {
    has_rider_soon_after(clocks, start, start.starter_of(a), ms)
  }
}

spec fn has_rider_soon_after(clocks: Clocks, start: Start, starter: Int, ms: Int) -> Bool {
  any id: RiderId {
    start.starter_of(id) == starter and ms < clocks[id] <= ms + 3_000
  }
}

// Each rider is in a group, no group lists him twice, and each group is well behind all that come
// before it. So no rider is in two.
pub spec fn is_split_of(groups: [Group], clocks: Clocks, start: Start) -> Bool {
  has_everyone(groups)
    and groups.all(group => {
      group.size > 0 and is_unbroken(group, clocks, start) and has_no_repeats(group)
    })
    and are_apart(groups, clocks, start)
}

spec fn has_everyone(groups: [Group]) -> Bool {
  every id: RiderId {
    any group in groups { group.has(id) }
  }
}

pub spec fn has_no_repeats(ids: [RiderId]) -> Bool {
  every j in 0..ids.size {
    every i in 0..j { ids[i] != ids[j] }
  }
}

// He started before the other, or he started with him and is more than three seconds ahead.
spec fn is_well_ahead(clocks: Clocks, start: Start, a: RiderId, b: RiderId) -> Bool {
  start.starter_of(a) < start.starter_of(b) or (start.joins(a, b) and clocks[a] + 3_000 < clocks[b])
}

spec fn are_apart(groups: [Group], clocks: Clocks, start: Start) -> Bool {
  every behind in 0..groups.size {
    every ahead in 0..behind {
      every a in groups[ahead] {
        every b in groups[behind] { is_well_ahead(clocks, start, a, b) }
      }
    }
  }
}

// Lists each starter's groups in turn, from its front, and each group's riders from its front.
pub fn on_road(clocks: Clocks, start: Start) -> List<Group> {
  // Everyone is listed, and nobody twice.
  claim is_permutation(result.flat_map(group => group), roster.everyone())
  claim is_split_of(result, clocks, start)

  ids = roster.everyone().sorted_by(id => (start.starter_of(id), clocks[id]))
  prove every id: RiderId { ids.has(id) } by { prove roster.everyone()[id] == id }
  prove has_no_repeats(ids)
  var groups = List<Group>(), group: Group = [ids[0]]
  for at in 1..field_size {
    invariant group.size > 0 and group[group.size - 1] == ids[at - 1]
    invariant is_unbroken(group, clocks, start)
    invariant group.size <= at and group == ids[at - group.size..at]
    invariant groups.flat_map(each => each) + group == ids[..at]

    invariant every earlier in groups {
      earlier.size > 0 and is_unbroken(earlier, clocks, start) and has_no_repeats(earlier)
    }

    invariant every id in group {
      start.joins(group[0], id) and clocks[group[0]] <= clocks[id] <= clocks[ids[at - 1]]
    }

    invariant every earlier in groups {
      every id in earlier { is_well_ahead(clocks, start, id, group[0]) }
    }

    invariant every i in 0..at - group.size {
      any earlier in groups { earlier.has(ids[i]) }
    }

    if not start.joins(ids[at - 1], ids[at]) or clocks[ids[at]] - clocks[ids[at - 1]] > contact_ms {
      groups.push(group.take())
    }

    group.push(ids[at])
  }

  groups.push(group)
  prove has_everyone(groups)
  groups
}

// Returns the position of a rider's group.
pub fn find(groups: [Group], id: RiderId) -> Int {
  claim 0 <= result < groups.size and groups[result].has(id)

  groups.find_where(group => group.has(id)) else panic("every rider is in a group")
}
