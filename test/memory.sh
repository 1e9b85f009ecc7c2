#!/bin/sh
# A peak is the whole program's resident memory, so each case has a run of its own.
stet build bench/memory.stet -o tmp/memory || exit
cases=$(tmp/memory) || exit
status=0
for name in $cases; do
  tmp/memory "$name" || status=1
done
exit $status
