#!/bin/sh
# Aligns inputs that each take a few seconds at most, and would take minutes if a poll did more work
# than it needs to, or were held too often.
set -e
mkdir -p tmp
stet build stalls/main.stet -o tmp/stalls >/dev/null

# The arguments are an input, the order of its edges, and a pattern for the answer in brief.
check() {
  line=$(timeout 30 tmp/stalls "$1" "$2")
  echo "$1 $2: $line"
  case "${line%; in *}" in $3) ;; *) exit 1 ;; esac
}

nothing="nothing left; nothing left"

for order in as_built backward; do
  check shop $order \
    "102 right, 0 wrong*; first 1 by 1 and 1 again; $nothing; two-way change of 100001 to 100001"
done

doubts="1 short at 1, 5000 tied at 2, 5001 edges"
check timetable as_built "1 right, 0 wrong*; $doubts; $doubts"

doubts="2 edges, 2 short at 1"
check junction as_built "8003 right, 0 wrong*; first * by 2 and 2 again; $doubts; $doubts"

check kit as_built "40050 right, 0 wrong*; first 2 by 52 and 0 again; $nothing"
check small_kit as_built "14030 right, 0 wrong*; first 2 by 32 and 0 again; $nothing"
check old_kit as_built "600001 right, 0 wrong*; 10000 unsupported, * edges; nothing left"

for order in as_built shuffled_alike shuffled_apart; do
  check fares $order "800 right, 0 wrong, in order; first 1 by 1 and 1 again; $nothing"
done

check signs as_built "1960 right, 0 wrong*; first * by 2 and 0 again; $nothing"
