// What every Number's type says about its string of digits.
part of zeckendorf

internal proof fn is_well_formed(number: Number) {
  claim strings.is_spaced(number.string()), number.value() == strings.value(number.string())
  claim (number.string() == 0) == number.words.is_empty()

  words.spacing_of_words(number.words)
  if number.words.size > 0 { words.order_from([], number.words, number.words.size - 1) }
}

internal proof fn order_of_numbers(a: Number, b: Number) {
  claim (a.value() < b.value()) == (a.string() < b.string())
  claim (a.value() == b.value()) == (a.string() == b.string())
  claim if a.words.size < b.words.size { a.value() < b.value() }
  claim if a.words.size > b.words.size { a.value() > b.value() }

  is_well_formed(a)
  strings.order_is_kept(a.string(), b.string())
  if a.words.size < b.words.size { words.order_from(a.words, b.words, b.words.size - 1) }
  if a.words.size > b.words.size { words.order_from(b.words, a.words, a.words.size - 1) }
}

proof fn multiple_is_exact(number: Number, power: Int) {
  require power is -1 | 1 | 2

  spec multiple = golden.multiple(number.string(), power)
  spec times_phi = strings.value(multiple) - golden.excess(number.value(), power)
  claim strings.is_spaced(multiple), is_floor_of_phi_times(number.value(), times_phi)

  // A short number's multiples all come from the one by phi.
  claim golden.multiple(number.string(), 2) == 2 * golden.multiple(number.string(), 1)
  claim golden.multiple(number.string(), -1) == golden.multiple(number.string(), 1) / 4

  is_well_formed(number)
  golden.multiple_is_exact(number.string(), power)
  golden.sign_by_squares(times_phi, number.value())
  golden.sign_by_squares(times_phi + 1, number.value())
}

proof fn two_words_are_spaced(low: u64, high: u64) {
  claim words.string([low, high]) == strings.joined(high, low, 64), words.string([low]) == low
  claim words.has_no_neighbors([low, high]) == strings.is_spaced(strings.joined(high, low, 64))
  claim words.has_no_neighbors([low]) == strings.is_spaced(low)

  words.spacing_of_words([low, high])
}

proof fn size_limits_value(number: Number) {
  claim if number.words is [only] { number.string() == only }
  claim if number.words is [low, high] { number.string() == strings.joined(high, low, 64) }
  claim if number.words.size > 2 { number.value() > u64.max_value() }

  is_well_formed(number)
  strings.order_is_kept(number.string(), 1 << 128)
  if number.words.size > 2 {
    words.order_from([u64.max_value(), u64.max_value()], number.words, number.words.size - 1)
  }
}

proof fn spacing_of_text(text: [u8], digits: [u64]) {
  require symbols.spells(text, digits)
  claim words.has_no_neighbors(digits) == not has_11(text),
    words.has_no_neighbors(digits) == strings.is_spaced(words.string(digits))

  words.spacing_of_words(digits)
  limit = max(text.size, 64 * digits.size)
  if words.has_no_neighbors(digits) {
    prove every at in 1..text.size { not (text[at - 1] == '1' and text[at] == '1') } by {
      words.digit_is_spaced(digits, text.size - at)
    }
  }

  if not has_11(text) { words.digits_are_spaced(digits) }
}

proof fn same_digits(text: [u8], digits: [u64], kept: [u64]) {
  require symbols.spells(text, digits), words.string(digits) == words.string(kept)
  claim symbols.spells(text, kept)

  words.same_string_same_words(digits, kept, max(digits.size, kept.size))
}

// A number is at least its highest one, and less than the one above that.
proof fn top_limits_value(number: Number, top: Int) {
  require top >= 0, 1 << top <= number.string() < 1 << (top + 1)
  claim strings.nth_fibonacci(top + 2) <= number.value() < strings.nth_fibonacci(top + 3)

  is_well_formed(number)
  strings.single_one(top)
  strings.order_is_kept(number.string(), 1 << top)
  strings.order_is_kept(number.string(), 1 << (top + 1))
}

proof fn flipped_is_lazy(text: [u8], spare: Number) {
  require text.size > 0,
    symbols.is_binary(text),
    spare.value() < strings.nth_fibonacci(text.size + 1)
  require every place in 0..text.size {
    symbols.has_digit(text, place) != words.has_digit(spare.words, place)
  }

  claim loose.value(text) == strings.nth_fibonacci(text.size + 3) - 2 - spare.value()
  claim text[0] == '1', not has_00(text)

  limit = max(text.size, 64 * spare.words.size)
  words.all_are_below(spare.words, limit)
  words.high_digits_are_zeros(spare.words, text.size - 1, limit)
  loose.value_of_flipped(text, spare.words)

  // Two neighboring zeros would be two neighboring ones in the spare digits.
  prove every at in 1..text.size { not (text[at - 1] == '0' and text[at] == '0') } by {
    words.digit_is_spaced(spare.words, text.size - at)
  }
}

// The text of a number that isn't zero has as many digits as its count says.
proof fn count_is_size(number: Number, text: [u8]) {
  require number.words.size > 0, symbols.spells(text, number.words), text.size > 0, text[0] == '1'
  claim text.size == number.digit_count()

  top = number.words[number.words.size - 1]
  words.top_one_is_found(top, 63)
  prove words.has_digit(number.words, number.digit_count() - 1)
}

// `front` and `back` are the two numbers' texts.
proof fn row_is_exact(first: Number, second: Number, front: [u8], back: [u8], moved: [u64]) {
  require symbols.is_binary(front), symbols.spells(front, first.words)
  require symbols.is_binary(back), symbols.spells(back, second.words)
  require second.words.size > 0, back.size > 0, back[0] == '1'
  require words.is_raised(moved, first.words, second.digit_count())
  claim loose.value(front + back) == words.value(moved) + second.value()

  count_is_size(second, back)
  text = front + back

  // Each of the row's ones is in just one of the two lists.
  prove every place in 0..text.size { loose.is_sum_at(text, moved, second.words, place) }

  loose.places_add_up(text, moved, second.words, text.size)
  words.all_are_below(moved, text.size)
  words.all_are_below(second.words, text.size)
}

proof fn join_is_exact(first: Number, second: Number, moved: [u64]) {
  require words.is_raised(moved, first.words, second.digit_count())
  claim if second.value() > 0 {
    loose.value(first.digits().bytes + second.digits().bytes) == words.value(moved) + second.value()
  }

  if second.value() > 0 {
    row_is_exact(first, second, first.digits(), second.digits(), moved)
  }
}

proof fn zero_moves_nothing(first: Number, second: Number, moved: [u64]) {
  require words.is_raised(moved, first.words, second.digit_count())
  claim if first.value() == 0 or second.value() == 0 { words.value(moved) == first.value() }

  is_well_formed(first)
  if first.words.is_empty() or second.words.is_empty() {
    limit = 64 * max(moved.size, first.words.size)
    words.value_is_unmoved(moved, first.words, second.digit_count(), limit)
    words.all_are_below(moved, limit)
    words.all_are_below(first.words, limit)
  }
}
