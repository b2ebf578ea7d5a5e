#!/bin/sh
# Of a hundred one-week tours on auto, at most 15 end with the first two level on time.
set -eu

for stage in $(seq 7); do echo auto; done > orders
for seed in $(seq 100); do
  "$PROGRAM" --seed "$seed" --weeks 1 < orders > tour
  grep -A 2 '^Final standings' tour | tail -n 1
done > runners_up

test "$(grep -c '^  2\. .* +[0-9:]*$' runners_up)" -eq 100
test "$(grep -c ' +0:00$' runners_up)" -le 15
