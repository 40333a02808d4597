#!/bin/sh
# Draws large inputs of each family, in any order, and checks that none takes far longer than it
# does just to read its graphs and list their edges.
set -e
mkdir -p tmp
stet build stalls/main.stet -o tmp/proportion >/dev/null

# The arguments are a family, the number of inputs, and how many times as long each may take.
check() {
  for seed in $(seq "$2"); do
    line=$(timeout 60 tmp/proportion "$1" "$seed")
    echo "$1 $seed: $line"
    test "${line%% *}" -le "$3"
  done
}

check shops 10 30
check timetables 8 20
check kits 12 40
check cliques 10 150
check catalogs 4 70
