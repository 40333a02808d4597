#!/bin/sh
# Checks that strong pairs go first, on graphs whose hubs are large enough for polls to have floors.
set -e
mkdir -p tmp
stet build replay/main.stet -o tmp/order >/dev/null

for rest in 1 2 3 4 5 6 "7 2" "8 1 3" "9 1 40" "10 dead_ends"; do
  timeout 90 tmp/order 1000 950 $rest
done
