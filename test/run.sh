#!/bin/sh
# Plays whole tours with the built program, $PROGRAM. It runs in an empty folder.
set -eu

# The longest tour, and then the full result of every stage.
{
  for stage in $(seq 21); do echo auto; done
  for stage in $(seq 21); do echo "results $stage"; done
  echo standings
} > orders
"$PROGRAM" --seed 7 < orders > first
grep -q 'wins the tour' first

# The same seed and orders give the same tour.
"$PROGRAM" --seed 7 < orders > second
cmp first second

# For all 56 riders, the printed total is the sum of the 21 printed stage times, lowest first.
sed -n '/wins the tour/,$p' first | awk '
  function seconds(time, parts, count, at, total) {
    count = split(time, parts, ":")
    for (at = 1; at <= count; at++) total = total * 60 + parts[at]
    return total
  }
  /^Final standings/ { is_final = 1 }
  $1 !~ /^[0-9]+\.$/ { next }
  NF < 5 { next }  # a team, in the result of a team trial
  !is_final { sum[$2] += seconds($5); stages[$2]++; next }
  {
    if (stages[$2] != 21 || sum[$2] != seconds($5) || seconds($5) < previous) { print "wrong: " $0; exit 1 }
    previous = seconds($5)
    riders++
  }
  END { if (riders != 56) exit 1 }
'

# A team that attacks at every mile, and never eats, still gets to the end.
for mile in $(seq 2700); do printf 'attack all\ngo 1\n'; done | "$PROGRAM" --seed 7 > reckless
grep -q 'wins the tour' reckless

# So does a team that all mark one rival, and then another, at every mile.
for mile in $(seq 900); do
  printf 'mark all on %s\ngo 1\n' simonet holm sandoval
done | "$PROGRAM" --seed 7 > marking
grep -q 'wins the tour' marking
grep -q '^> Arden .* mark Sandoval ' marking
