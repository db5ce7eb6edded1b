#!/bin/sh
# Reading terms or loose digits, writing a form, and joining may take about twice the work for twice
# the size. A few terms may need a few times the memory of a number as long as their largest index.
# `stet eval --cost` counts both, the same on every run.
set -eu

{
  for call in from_terms parse_loose_digits terms term_count lazy_digits signed_terms; do
    for pattern in 0 1 2 3 4 5 6; do
      echo "attempt(:$call, $pattern, 6000)"
      echo "attempt(:$call, $pattern, 12000)"
    done
  done

  # These joins have no carry, a short one, and one that runs to the top.
  for word in 0xaaaaaaaaaaaaaaaa 0x1111111111111111 0x5555555555555555; do
    echo "join_words($word, 6000)"
    echo "join_words($word, 12000)"
  done
} | stet eval support/growth.stet --cost | awk '
  function refuse(why) { print call ": " why; failed = 1 }

  /^attempt/ { call = $1 " " $2; size = $3 + 0; if ($NF != "true") refuse($0) }
  /^join_words/ { call = $1; size = $2 + 0; if ($NF != "true") refuse($0) }

  /cost:/ {
    if (size == 6000) { half = $2; next }
    cases++
    if ($2 > 2.1 * half) refuse("the work grew from " half " to " $2)
  }

  END {
    if (cases != 6 * 7 + 3) refuse("only " cases " cases were counted")
    exit failed
  }'

for count in 1 9223372036854775807; do
  echo "few_terms($count, 400000)"
done | stet eval support/growth.stet --cost | awk '
  function refuse(why) { print call ": " why; failed = 1 }

  /^few_terms/ { call = $1 " " $2; if ($NF != "true") refuse($0) }

  # A byte holds eight digits.
  /cost:/ { cases++; if ($7 > 6 * 400000 / 8) refuse("it held " $7 " bytes") }

  END {
    if (cases != 2) refuse("only " cases " cases were counted")
    exit failed
  }'
