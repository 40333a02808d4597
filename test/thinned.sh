#!/bin/sh
# Checks that a catalog takes at most twice as long with a tenth more assemblies in one edition. The
# arguments, if any, are a prefix of the inputs' names and the fewest right matches.
set -e
mkdir -p tmp
stet build stalls/main.stet -o tmp/thinned >/dev/null

# Prints the time that an input took.
milliseconds() {
  line=$(timeout 200 tmp/thinned "$1" right_shuffled)
  echo "$1: $line" >&2
  test "${line%% *}" -gt "$2"
  line=${line##*; in }
  echo "${line% ms}"
}

# One run's time can vary by half on a busy machine, so it has three tries.
for _ in 1 2 3; do
  plain=$(milliseconds "${1}catalog" "${2:-119000}")
  thinned=$(milliseconds "${1}thinned" "${2:-119000}")
  if [ "$thinned" -le $((2 * plain)) ]; then exit 0; fi
done

exit 1
