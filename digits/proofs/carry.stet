// Why adding with no bits flipped makes a sum, and with all of them flipped makes a difference.
part of carry

proof fn nothing_is_flipped(second: [u64], size: Int) {
  require second.size <= size
  claim words.string(addend(second, 0, size)) == words.string(second)

  words.same_words_from(addend(second, 0, size), second, 0)
}

proof fn all_is_flipped(second: [u64], size: Int, index: Int) {
  require second.size <= size, 0 <= index <= size
  decreases size - index
  claim words.string_from(addend(second, u64.max_value(), size), index)
    == (1 << (64 * (size - index))) - 1 - words.string_from(second, index)

  if index < size {
    all_is_flipped(second, size, index + 1)
    shift_of_sum(64, 64 * (size - index - 1))
  }
}

proof fn difference_is_right(larger: [u64], smaller: [u64], bonus: Int, total: [u64]) {
  require smaller.size <= larger.size, bonus >= 0
  require can_subtract(words.string(larger), words.string(smaller), bonus)
  require is_total(total, larger, smaller, u64.max_value(), 2 + bonus)
  claim total[larger.size] == 0b10
  claim strings.is_number(
    words.string(total[..larger.size]),
    words.value(larger) - words.value(smaller) + bonus,
  )

  size = larger.size
  all_is_flipped(smaller, size, 0)
  words.string_is_below(total[..size], 0)
  words.top_word_is_above(total, 0)
  if size > 0 {
    complement_subtracts(
      words.string(larger),
      words.string(smaller),
      bonus,
      64 * size,
      words.string(total),
    )
    scaling_keeps_order(total[size], 0b10, 1 << (64 * size))
  }
}

proof fn words_are_spaced(first: [u64]) {
  require strings.is_spaced(words.string(first))
  claim every word in first { strings.is_spaced(word) and lanes.has_no_aligned_11(word) } by {
    strings.spacing_of_word(word)
  }

  words.each_word_is_spaced(first)
}
