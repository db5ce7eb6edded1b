#!/bin/sh
# Reading terms or loose digits, writing a form, and joining may take about twice the work for twice
# the size. A few terms may need a few times the memory of a number as long as their largest index.
set -eu
. support/costs.sh

{
  for call in from_terms parse_loose_digits terms term_count lazy_digits signed_terms; do
    for pattern in 0 1 2 3 4 5 6; do
      echo "attempt(:$call, $pattern, 6000)"
      echo "attempt(:$call, $pattern, 12000)"
    done
  done

  # These joins have no carry, a short one, and one that runs to the top.
  for word in 0xaaaaaaaaaaaaaaaa 0x1111111111111111 0x5555555555555555; do
    echo "join_words($word, 6000)"
    echo "join_words($word, 12000)"
  done
} | check_costs support/growth.stet $(((6 * 7 + 3) * 2)) '
  if (call ~ / 6000\)$/) { half = work; next }
  if (work > 2.1 * half) refuse("the work grew from " half " to " work)'

for count in 1 9223372036854775807; do
  echo "few_terms($count, 400000)"
done | check_costs support/growth.stet 2 '
  # A byte holds eight digits.
  if (heap > 6 * 400000 / 8) refuse("it held " heap " bytes")'
