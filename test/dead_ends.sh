#!/bin/sh
# Aligns large graphs with the option for dead ends on. Each takes a second or two, and would take
# many minutes if the time grew with the square of a hub's size.
set -e
mkdir -p tmp
stet build dead_ends/main.stet -o tmp/dead_ends >/dev/null

# The arguments are a layout, the number of groups among a hub's 200,000 dead ends, and the counts.
check() {
  line=$(timeout 20 tmp/dead_ends "$1" 200000 "$2")
  echo "$1 $2: $line"
  test "${line%, in *}" = "$3"
}

for layout in kinds labels rivals; do
  check $layout 200000 "200000 matched, 0 tied"
  for groups in 100000 400 1; do check $layout $groups "0 matched, 400000 tied"; done
done

# A catalog with kinds, in which about 488,000 parts are matched without the option.
stet build bench/main.stet -o tmp/dead_ends_bench >/dev/null
line=$(timeout 90 tmp/dead_ends_bench descriptions 600000 dead_ends)
echo "$line"
test "$(echo "$line" | cut -d' ' -f2)" -ge 540000
test "$(echo "$line" | cut -d' ' -f4)" -le 0

# Checks every step and every leftover of some large graphs with hubs, on a plain model.
stet build replay/main.stet -o tmp/dead_ends_replay >/dev/null
for rest in 1 2 "4 30" "5 20000" "6 1 3"; do
  timeout 90 tmp/dead_ends_replay 50000 1500 $rest dead_ends
done
