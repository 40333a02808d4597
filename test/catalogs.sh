#!/bin/sh
# Aligns large catalogs whose parts are listed in a tidy order. Each takes a second or two, and
# would take many minutes if the time grew with the square of a hub's size.
set -e
mkdir -p tmp
stet build catalogs/main.stet -o tmp/catalogs >/dev/null

# The arguments are a catalog, its number of parts, and the counts that it has to print.
check() {
  line=$(timeout 60 tmp/catalogs "$1" "$2")
  echo "$line"
  test "${line%, in *}" = "$1: $3"
}

check kits 30000 "60240 right, 0 wrong, 0 doubtful"
check spares 100000 "200002 right, 0 wrong, 0 doubtful"
check depot 150000 "1 right, 0 wrong, 150000 doubtful"
check overlap 150000 "2 right, 0 wrong, 150000 doubtful"
check replaced 150000 "3 right, 0 wrong, 150000 doubtful"
check reversed 150000 "1 right, 0 wrong, 0 doubtful"
check crowded 100000 "100018 right, 0 wrong, 2 doubtful"

# A few hubs mustn't make any catalog slow, however its parts use them in either edition.
for seed in $(seq 60); do timeout 20 tmp/catalogs "$seed" 60000; done

# Nor must kinds, whether they're few and large or many and small.
for kinds in 2 50 20000; do
  for name in kits spares depot overlap replaced reversed crowded $(seq 10); do
    timeout 20 tmp/catalogs "$name" 60000 $kinds
  done
done
