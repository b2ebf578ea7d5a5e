#!/bin/sh
# One-week tours on auto, from seeds 1 to 20, print what they did when these checksums were taken. A
# change that's meant to alter these tours has to renew them.
set -eu

for stage in $(seq 7); do echo auto; done > orders
for seed in $(seq 20); do
  "$PROGRAM" --seed "$seed" --weeks 1 < orders > tour
  echo "$seed $(cksum < tour)"
done > sums

diff - sums <<END
1 2038191943 26706
2 1425645464 30324
3 1634349063 27977
4 452599517 28842
5 3181359323 27688
6 2057425294 28264
7 3839486522 29138
8 4185224711 29427
9 3685990167 27914
10 3595622263 27073
11 1182537422 29495
12 475982891 27463
13 3905021524 28179
14 287080946 28062
15 3639333184 28919
16 283165147 28332
17 1753268240 28135
18 2310054197 27497
19 2783792141 27109
20 3339636500 27119
END
