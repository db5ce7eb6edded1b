// Why raising one number's digits and adding the other gives what their row of digits is worth.
part of zeckendorf

// The text's digit in this place is the sum of the two lists' digits there.
spec fn is_sum_at(text: [u8], high: [u64], low: [u64], place: Int) -> Bool {
  loose.digit_at(text, place)
    == (if words.has_digit(high, place) { 1 } else { 0 })
      + if words.has_digit(low, place) { 1 } else { 0 }
}

// If that's so in each of the lowest `size` places, then the values of those places add up too.
proof fn places_add_up(text: [u8], high: [u64], low: [u64], size: Int) {
  require size >= 0, every place in 0..size { is_sum_at(text, high, low, place) }
  decreases size
  claim loose.text_from(text, 0, size)
    == words.value_below(high, size) + words.value_below(low, size)

  if size > 0 { places_add_up(text, high, low, size - 1) }
}

// The text of a number that isn't zero has as many digits as its count says.
proof fn count_is_size(number: Number, text: [u8]) {
  require number.words.size > 0, symbols.spells(text, number.words), text.size > 0, text[0] == '1'
  claim text.size == number.digit_count()

  top = number.words[number.words.size - 1]
  words.top_one_is_found(top, 63)
  prove words.has_digit(number.words, number.digit_count() - 1)
}

// `front` and `back` are the two numbers' texts.
proof fn row_is_exact(first: Number, second: Number, front: [u8], back: [u8], moved: [u64]) {
  require symbols.is_binary(front), symbols.spells(front, first.words)
  require symbols.is_binary(back), symbols.spells(back, second.words)
  require second.words.size > 0, back.size > 0, back[0] == '1'
  require words.is_raised(moved, first.words, second.digit_count())
  claim loose.value(front + back) == words.value(moved) + second.value()

  count_is_size(second, back)
  text = front + back

  // Each of the row's ones is in just one of the two lists.
  prove every place in 0..text.size { is_sum_at(text, moved, second.words, place) }

  places_add_up(text, moved, second.words, text.size)
  words.all_are_below(moved, text.size)
  words.all_are_below(second.words, text.size)
}

proof fn join_is_exact(first: Number, second: Number, moved: [u64]) {
  require words.is_raised(moved, first.words, second.digit_count())
  claim if second.value() > 0 {
    loose.value(first.digits().bytes + second.digits().bytes) == words.value(moved) + second.value()
  }

  if second.value() > 0 {
    row_is_exact(first, second, first.digits(), second.digits(), moved)
  }
}

proof fn zero_moves_nothing(first: Number, second: Number, moved: [u64]) {
  require words.is_raised(moved, first.words, second.digit_count())
  claim if first.value() == 0 or second.value() == 0 { words.value(moved) == first.value() }

  is_well_formed(first)
  if first.words.is_empty() or second.words.is_empty() {
    limit = 64 * max(moved.size, first.words.size)
    words.value_is_unmoved(moved, first.words, second.digit_count(), limit)
    words.all_are_below(moved, limit)
    words.all_are_below(first.words, limit)
  }
}
