#!/bin/sh
# A number may hold about twice the memory that its own digits need, however long the numbers that
# it came from were.
set -eu
. support/costs.sh

calls="abs_diff checked_sub from_words parse_digits parse_decimal after winning_move winning_moves"
calls="$calls from_terms parse_loose_digits"

for call in $calls; do
  for size in 1 200 4000 15000 17000; do
    echo "keep(:$call, $size, 1)"
    echo "keep(:$call, $size, 21)"
  done
done | check_costs support/memory.stet $((10 * 5 * 2)) '
  size = argument[2]
  count = argument[3]
  if (count == 1) { with_one = heap; next }

  # A byte holds eight digits, and the rest allows for a few spare words and the list of numbers.
  each = (heap - with_one) / (count - 1)
  if (each > 2 * size / 8 + 256) refuse("each number holds " each " bytes")'
