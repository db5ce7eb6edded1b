// Ties a Number to its string of digits: what its type promises, and what follows for its order,
// its size, its golden multiples and the text that it's read from.
part of zeckendorf

internal proof fn is_well_formed(number: Number) {
  claim strings.is_spaced(number.string()), number.value() == strings.value(number.string())
  claim (number.string() == 0) == number.words.is_empty()

  words.spacing_of_words(number.words)
  if number.words.size > 0 { words.order_from([], number.words, number.words.size - 1) }
}

internal proof fn order_of_numbers(a: Number, b: Number) {
  claim (a.value() < b.value()) == (a.string() < b.string())
  claim (a.value() == b.value()) == (a.string() == b.string())
  claim if a.words.size < b.words.size { a.value() < b.value() }
  claim if a.words.size > b.words.size { a.value() > b.value() }

  is_well_formed(a)
  strings.order_is_kept(a.string(), b.string())
  if a.words.size < b.words.size { words.order_from(a.words, b.words, b.words.size - 1) }
  if a.words.size > b.words.size { words.order_from(b.words, a.words, a.words.size - 1) }
}

proof fn multiple_is_exact(number: Number, power: Int) {
  require power is -1 | 1 | 2

  spec multiple = golden.multiple(number.string(), power)
  spec times_phi = strings.value(multiple) - golden.excess(number.value(), power)
  claim strings.is_spaced(multiple), is_floor_of_phi_times(number.value(), times_phi)

  // A short number's multiples all come from the one by phi.
  claim golden.multiple(number.string(), 2) == 2 * golden.multiple(number.string(), 1)
  claim golden.multiple(number.string(), -1) == golden.multiple(number.string(), 1) / 4

  is_well_formed(number)
  golden.multiple_is_exact(number.string(), power)
  golden.sign_by_squares(times_phi, number.value())
  golden.sign_by_squares(times_phi + 1, number.value())
}

proof fn two_words_are_spaced(low: u64, high: u64) {
  claim words.string([low, high]) == strings.joined(high, low, 64), words.string([low]) == low
  claim words.has_no_neighbors([low, high]) == strings.is_spaced(strings.joined(high, low, 64))
  claim words.has_no_neighbors([low]) == strings.is_spaced(low)

  words.spacing_of_words([low, high])
}

proof fn size_limits_value(number: Number) {
  claim if number.words is [only] { number.string() == only }
  claim if number.words is [low, high] { number.string() == strings.joined(high, low, 64) }
  claim if number.words.size > 2 { number.value() > u64.max_value() }

  is_well_formed(number)
  strings.order_is_kept(number.string(), 1 << 128)
  if number.words.size > 2 {
    words.order_from([u64.max_value(), u64.max_value()], number.words, number.words.size - 1)
  }
}

proof fn spacing_of_text(text: [u8], digits: [u64]) {
  require symbols.spells(text, digits)
  claim words.has_no_neighbors(digits) == not has_11(text),
    words.has_no_neighbors(digits) == strings.is_spaced(words.string(digits))

  words.spacing_of_words(digits)
  limit = max(text.size, 64 * digits.size)
  if words.has_no_neighbors(digits) {
    prove every at in 1..text.size { not (text[at - 1] == '1' and text[at] == '1') } by {
      words.digit_is_spaced(digits, text.size - at)
    }
  }

  if not has_11(text) { words.digits_are_spaced(digits) }
}

proof fn same_digits(text: [u8], digits: [u64], kept: [u64]) {
  require symbols.spells(text, digits), words.string(digits) == words.string(kept)
  claim symbols.spells(text, kept)

  words.same_string_same_words(digits, kept, max(digits.size, kept.size))
}
