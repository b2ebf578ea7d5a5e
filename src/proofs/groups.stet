// Why the groups that `on_road` lists are just the riders who are together.
part of groups

proof fn unbroken_has_no_gap(
  group: [RiderId],
  clocks: Clocks,
  start: Start,
  first: Int,
  last: Int,
  ms: Int,
) {
  require is_unbroken(group, clocks, start) and 0 <= first < group.size and 0 <= last < group.size
  require clocks[group[first]] <= ms < clocks[group[last]]
  claim has_rider_soon_after(clocks, start, start.starter_of(group[0]), ms)
  decreases (last - first).abs()

  if first < last {
    if ms < clocks[group[last - 1]] {
      unbroken_has_no_gap(group, clocks, start, first, last - 1, ms)
    }
  }
}

pub proof fn unbroken_is_sorted(
  group: [RiderId],
  clocks: Clocks,
  start: Start,
  first: Int,
  last: Int,
) {
  require is_unbroken(group, clocks, start) and 0 <= first <= last < group.size
  claim clocks[group[first]] <= clocks[group[last]]
  decreases last

  if first < last { unbroken_is_sorted(group, clocks, start, first, last - 1) }
}

proof fn one_group_is_together(
  group: [RiderId],
  clocks: Clocks,
  start: Start,
  a: RiderId,
  b: RiderId,
) {
  require is_unbroken(group, clocks, start) and group.has(a) and group.has(b)
  claim are_together(clocks, start, a, b)

  if group.find(a) is some(i) and group.find(b) is some(j) {
    prove every ms in clocks[a]..clocks[b] {
      has_rider_soon_after(clocks, start, start.starter_of(a), ms)
    } by {
      unbroken_has_no_gap(group, clocks, start, i, j, ms)
    }

    prove every ms in clocks[b]..clocks[a] {
      has_rider_soon_after(clocks, start, start.starter_of(a), ms)
    } by {
      unbroken_has_no_gap(group, clocks, start, j, i, ms)
    }
  }
}

proof fn two_groups_are_apart(
  groups: [Group],
  clocks: Clocks,
  start: Start,
  ahead: Int,
  behind: Int,
  a: RiderId,
  b: RiderId,
) {
  require is_split_of(groups, clocks, start) and 0 <= ahead < behind < groups.size
  require groups[ahead].has(a) and groups[behind].has(b)
  claim is_well_ahead(clocks, start, a, b)
  claim not are_together(clocks, start, a, b) and not are_together(clocks, start, b, a)

  group = groups[ahead]
  tail = clocks[group[group.size - 1]]

  // The group ahead ends at its tail,
  prove every at in 0..group.size { clocks[group[at]] <= tail }

  // and nobody who started with it passes in the three seconds after that.
  prove every id: RiderId {
    if start.joins(a, id) { clocks[id] <= tail or clocks[id] > tail + 3_000 }
  }

  prove not has_rider_soon_after(clocks, start, start.starter_of(a), tail)
}

// Two riders are listed in the same group just if they're together on the road, and otherwise, of
// two who started together, the one who's listed first is ahead.
pub proof fn groups_match_the_road(
  groups: [Group],
  clocks: Clocks,
  start: Start,
  place_of_a: Int,
  a: RiderId,
  place_of_b: Int,
  b: RiderId,
) {
  require is_split_of(groups, clocks, start)
  require 0 <= place_of_a < groups.size and groups[place_of_a].has(a)
  require 0 <= place_of_b < groups.size and groups[place_of_b].has(b)
  claim (place_of_a == place_of_b) == are_together(clocks, start, a, b)
  claim if start.joins(a, b) {
    (place_of_a < place_of_b) == (clocks[a] < clocks[b] and not are_together(clocks, start, a, b))
  }

  if place_of_a == place_of_b {
    one_group_is_together(groups[place_of_a], clocks, start, a, b)
  }

  if place_of_a < place_of_b {
    two_groups_are_apart(groups, clocks, start, place_of_a, place_of_b, a, b)
  }

  if place_of_b < place_of_a {
    two_groups_are_apart(groups, clocks, start, place_of_b, place_of_a, b, a)
  }
}

pub proof fn group_is_those_together(
  groups: [Group],
  clocks: Clocks,
  start: Start,
  place: Int,
  id: RiderId,
) {
  require is_split_of(groups, clocks, start) and 0 <= place < groups.size and groups[place].has(id)
  claim every other: RiderId {
    groups[place].has(other) == are_together(clocks, start, id, other)
  } by {
    if groups.find_where(group => group.has(other)) is some(there) {
      groups_match_the_road(groups, clocks, start, place, id, there, other)
    }
  }
}
