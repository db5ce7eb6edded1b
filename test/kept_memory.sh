#!/bin/sh
# A number may hold about twice the memory that its own digits need, however long the numbers that it
# came from were. `stet eval --cost` counts the heap, the same on every run.
set -eu

calls="abs_diff checked_sub from_words parse_digits parse_decimal after winning_move winning_moves"
calls="$calls from_terms parse_loose_digits"
sizes="1 200 4000 15000 17000"

for call in $calls; do
  for size in $sizes; do
    echo "keep(:$call, $size, 1)"
    echo "keep(:$call, $size, 21)"
  done
done | stet eval support/memory.stet --cost | awk -v calls="$calls" -v sizes="$sizes" '
  function refuse(why) { print call ": " why; failed = 1 }

  /^keep/ { call = $1 " " $2; size = $2 + 0; count = $3 + 0; if ($NF != "true") refuse($0) }

  /cost:/ {
    if (count == 1) { with_one = $7; next }
    cases++

    # A byte holds eight digits, and the rest allows for a few spare words and the list of numbers.
    each = ($7 - with_one) / (count - 1)
    if (each > 2 * size / 8 + 256) refuse("each number holds " each " bytes")
  }

  END {
    if (cases != split(calls, parts) * split(sizes, parts)) refuse("only " cases " cases were counted")
    exit failed
  }'
