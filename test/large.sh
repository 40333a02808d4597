#!/bin/sh
# Aligns a large graph of each shape. Each takes about two seconds, and would take many minutes if
# the time grew with the square of a hub's size.
set -e
mkdir -p tmp
stet build bench/main.stet -o tmp/large >/dev/null

# The arguments are a shape, its size, the fewest right matches and the most wrong ones.
check() {
  line=$(timeout 90 tmp/large "$1" "$2")
  echo "$line"
  test "$(echo "$line" | cut -d' ' -f2)" -ge "$3"
  test "$(echo "$line" | cut -d' ' -f4)" -le "$4"
}

check sparse 200000 199900 0
check dense 10000 10000 0
check social 200000 199900 0
check roads 200000 115000 10
check catalog 300000 300000 0
check lost_hub 600000 599992 0
check twin_hubs 300000 299992 0
check common_parts 300000 150000 0
check descriptions 300000 230000 0

# Checks every step and every leftover of some large graphs with hubs, on a plain model.
stet build replay/main.stet -o tmp/replay >/dev/null
for seed in 1 2 3 4 5 6; do timeout 90 tmp/replay 50000 1500 $seed; done
for kinds in 2 5 30 20000; do timeout 90 tmp/replay 50000 1500 $kinds $kinds; done
