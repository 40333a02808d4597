#!/bin/sh
# Aligns 200,000 neighbors of a few hubs by their labels alone. Each takes a few seconds at most, and
# would take many minutes if the time grew with the square of a hub's size.
set -e
mkdir -p tmp
stet build spokes/main.stet -o tmp/spokes >/dev/null

# The arguments are a layout, the number of hubs, the neighbors with each label, and the counts.
check() {
  line=$(timeout 40 tmp/spokes "$1" "$2" 200000 "$3")
  echo "$1 $2 $3: $line"
  test "${line%; in *}" = "$4"
}

# The same, where every neighbor on both sides has the same kind of doubt.
check_doubts() { check "$1" "$2" "$3" "0 matched; 0 changed; 200000 $4; 200000 $4"; }

for layout in tidy shuffled; do
  check $layout 1 1 "200000 matched; 0 changed; no doubts; no doubts"
  check $layout 3 1 "200000 matched; 0 changed; no doubts; no doubts"
  for size in 2 500 50000; do check_doubts $layout 1 $size "tied at 2 by label"; done
  check_doubts $layout 3 50000 "tied at 6 by label"
done

check_doubts apart 1 1 "short at 1"
check_doubts apart 3 50000 "tied at 3"
check_doubts moved 3 50000 "tied at 5"

# Each label's share of these hubs' lists would be short enough to tally, if that were all they had.
check_doubts tidy 9 1000 "tied at 18 by label"

# An edge may have both a rare label and a common one, or very many labels.
check_doubts mixed 2 1 "tied at 4 by label"
check revised 3 1 "200000 matched; 200000 changed; no doubts; no doubts"
check bundled 2 1 "0 matched; 0 changed; 1 tied at 4; 200000 tied at 4"
