#!/bin/sh
# Runs the full 1 GB load through an optimized build. load.expected was printed by the package as it
# was before it was tuned, and its digest covers every address and every step's work.
set -e
stet build bench/runtime.stet -o tmp/load
tmp/load > tmp/load.out
diff test/load.expected tmp/load.out
