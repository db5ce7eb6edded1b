#!/bin/sh
# A sum or a difference has to do about the same work however far its carries go, and no more than
# twice as much for twice the digits. All of that work is counted, so this sees a loop that waits
# for carries to settle wherever it's put.
set -eu
. support/costs.sh

for operation in add abs_diff checked_sub; do
  for size in 39 54 63 127 192 640 4096 8192; do
    for pair in 0 1 2 3 4 5 6; do
      echo "attempt(:$operation, $size, $pair)"
    done
  done
done | check_costs support/work.stet $((3 * 8 * 7)) '
  size = argument[2]
  pair = argument[3]
  if (pair == 0) { half = most; least = most = work }
  if (work < least) least = work
  if (work > most) most = work
  if (pair < 6) next

  # An iteration counts 8, and the scans that compare and trim may each stop early.
  if (most - least > 16 * size / 64 + 32) refuse("the work goes from " least " to " most)
  if (size == 8192 && most > 2.05 * half) refuse("the work grew from " half " to " most)'
