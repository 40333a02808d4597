#!/bin/sh
# Aligns large graphs whose edges have labels, some of which have changed.
set -e
mkdir -p tmp
stet build bench/main.stet -o tmp/labels >/dev/null

# The arguments are a shape, its size, the fewest right matches and the most wrong ones. Then
# come the number of labels and the percentage that change.
check() {
  line=$(timeout 90 tmp/labels "$1" "$2" "$5" "$6")
  echo "$line"
  test "$(echo "$line" | cut -d' ' -f2)" -ge "$3"
  test "$(echo "$line" | cut -d' ' -f4)" -le "$4"
}

check assemblies 600000 580000 60 12 2
check roads 200000 198000 5 5000 2
check dense 5000 5000 0 1000 100

# Checks every step and every change of some large graphs with hubs, on a plain model.
stet build replay/main.stet -o tmp/labels_replay >/dev/null
for labels in 1 3 40 20000; do timeout 90 tmp/labels_replay 50000 1500 $labels 1 $labels; done
for kinds in 2 30; do timeout 90 tmp/labels_replay 50000 1500 $kinds $kinds 5; done
