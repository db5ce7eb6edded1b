#!/bin/sh
# A sum or a difference has to do about the same work however far its carries go, and no more than
# twice as much for twice the digits. `stet eval --cost` counts all of that work, the same on every
# run, so this sees a loop that waits for carries to settle wherever it's put.
set -eu

for operation in add abs_diff checked_sub; do
  for size in 39 54 63 127 192 640 4096 8192; do
    echo "attempt(:$operation, $size, each(0..7))"
  done
done | stet eval support/work.stet --cost | awk '
  function refuse(why) { print call ": " why; failed = 1 }

  /PANIC/ { refuse($0) }
  /^attempt/ { call = $1 " " $2; size = $2 + 0; seen = 0; half = most }

  /cost for/ {
    work = $4 + 0
    if (seen == 0 || work < least) least = work
    if (seen == 0 || work > most) most = work
    cases++
    if (++seen < 7) next

    # An iteration counts 8, and the scans that compare and trim may each stop early.
    if (most - least > 16 * size / 64 + 32) refuse("the work goes from " least " to " most)
    if (size == 8192 && most > 2.05 * half) refuse("the work grew from " half " to " most)
  }

  END {
    if (cases != 3 * 8 * 7) refuse("only " cases " cases were counted")
    exit failed
  }'
