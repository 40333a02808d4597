#!/bin/sh
# Aligns inputs that each take a few seconds at most, and would take minutes if a poll did more work
# than it needs to, or were held too often.
set -e
mkdir -p tmp
stet build stalls/main.stet -o tmp/stalls >/dev/null

# The arguments are an input, the order of its edges, and the answer in brief.
check() {
  line=$(timeout 40 tmp/stalls "$1" "$2")
  echo "$1 $2: $line"
  test "${line%; in *}" = "$3"
}

nothing="nothing left; nothing left"

for order in as_built backward; do
  check shop $order \
    "102 right, 0 wrong; first 1 by 1 and 1 again; $nothing; two-way change of 100001 to 100001"
done
