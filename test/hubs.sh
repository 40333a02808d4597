#!/bin/sh
# Aligns 200,000 neighbors of a few hubs by their kinds alone. Each takes a second or two, and would
# take many minutes if a node were compared with the neighbors of other kinds.
set -e
mkdir -p tmp
stet build hubs/main.stet -o tmp/hubs >/dev/null

# The arguments are a layout, the number of hubs, the size of a kind, and each side's counts.
check() {
  line=$(timeout 20 tmp/hubs "$1" "$2" 200000 "$3")
  echo "$1 $2 $3: $line"
  test "${line%; in *}" = "left: $4; right: $4"
}

for hubs in 1 3; do
  check tidy $hubs 1 "200000 matched, 0 doubtful, 0 unsupported"
  check shuffled $hubs 1 "200000 matched, 0 doubtful, 0 unsupported"
  for layout in tidy dealt shuffled; do
    check $layout $hubs 2 "0 matched, 200000 doubtful, 0 unsupported"
    check $layout $hubs 50000 "0 matched, 200000 doubtful, 0 unsupported"
  done

  check apart $hubs 2 "0 matched, 0 doubtful, 200000 unsupported"
  check apart $hubs 50000 "0 matched, 0 doubtful, 200000 unsupported"
done

# Each kind's share of these hubs' lists would be short enough to tally, if that were all they had.
check tidy 17 4500 "0 matched, 200000 doubtful, 0 unsupported"
