// What a sum or a difference has to come to, whichever route it takes.
import ../digits/words
import ./strings

// The second number as it's added: as long as the first, and with its `flip` bits flipped.
pub spec fn addend(second: [u64], flip: u64, size: Int) -> List<u64> {
  opaque

  require size >= 0
  claim result.size == size, every i in 0..size { result[i] == words.word_at(second, i) ^ flip }

  range_list(0, size).map(i => words.word_at(second, i) ^ flip)
}

// Whether `total` is the first number plus that addend plus `extra`, with a word more than the
// first.
pub spec fn is_total(total: [u64], first: [u64], second: [u64], flip: u64, extra: Int) -> Bool {
  added = words.string(addend(second, flip, first.size))
  total.size == first.size + 1
    and strings.is_number(
      words.string(total),
      strings.value(words.string(first)) + strings.value(added) + extra,
    )
}

// Whether `larger - smaller + bonus` is a number that has no more digits than `larger`.
pub spec fn can_subtract(larger: Int, smaller: Int, bonus: Int) -> Bool {
  strings.is_spaced(larger) and bonus <= strings.value(smaller) <= strings.value(larger)
}

// Adding the flipped digits and 2 leaves the difference, with 10 above it.
pub proof fn complement_subtracts(larger: Int, smaller: Int, bonus: Int, places: Int, total: Int) {
  require places >= 1, 0 <= larger < 1 << places, 0 <= smaller < 1 << places, bonus >= 0, total >= 0
  require can_subtract(larger, smaller, bonus)
  require strings.is_number(
    total,
    strings.value(larger) + strings.value((1 << places) - 1 - smaller) + 2 + bonus,
  )

  spec rest = total - 2 * (1 << places)
  claim 0 <= rest < 1 << places
  claim strings.is_number(rest, strings.value(larger) - strings.value(smaller) + bonus)

  spec one = 1 << places
  strings.worth_of_flipped(smaller, places)
  strings.single_one(places)
  prove strings.is_spaced(2 * one) and strings.is_spaced(4 * one)
  strings.order_is_kept(larger, one)
  strings.order_is_kept(total, 2 * one)
  strings.order_is_kept(total, 4 * one)
  if total >= 3 * one { strings.spacing_of_joined(3, total - 3 * one, places) }
  strings.parts_add_up(2, rest, places)
}
