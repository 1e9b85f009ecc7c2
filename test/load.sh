#!/bin/sh
# Runs the full 1 GB load through an optimized build. load.expected was printed by the package as it
# was before it was tuned, less the lines by which `allocate` dirtied pages, and with a place to
# search from for each size class. Its digest covers every address and every step's work.
set -e
stet build bench/runtime.stet -o tmp/load
tmp/load > tmp/load.out
diff test/load.expected tmp/load.out
