#!/bin/sh
# The same as test/thinned.sh, at six times the size. Run it from the project's top.
exec test/thinned.sh large_ 714000
