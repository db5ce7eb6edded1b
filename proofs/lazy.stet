// Why a row of ones, with the spare digits crossed out, is a number's lazy form.
part of zeckendorf

// A number is at least its highest one, and less than the one above that.
proof fn top_limits_value(number: Number, top: Int) {
  require top >= 0, 1 << top <= number.string() < 1 << (top + 1)
  claim strings.nth_fibonacci(top + 2) <= number.value() < strings.nth_fibonacci(top + 3)

  is_well_formed(number)
  strings.single_one(top)
  strings.order_is_kept(number.string(), 1 << top)
  strings.order_is_kept(number.string(), 1 << (top + 1))
}

// A text and its opposite add up to a row of ones.
proof fn value_of_flipped(text: [u8], digits: [u64]) {
  require symbols.is_binary(text)
  require every place in 0..text.size {
    symbols.has_digit(text, place) != words.has_digit(digits, place)
  }

  claim loose.value(text) + words.value_below(digits, text.size)
    == strings.nth_fibonacci(text.size + 3) - 2

  prove every size in 0..=text.size {
    loose.text_from(text, 0, size) + words.value_below(digits, size)
      == strings.nth_fibonacci(size + 3) - 2
  }
}

proof fn flipped_is_lazy(text: [u8], spare: Number) {
  require text.size > 0,
    symbols.is_binary(text),
    spare.value() < strings.nth_fibonacci(text.size + 1)
  require every place in 0..text.size {
    symbols.has_digit(text, place) != words.has_digit(spare.words, place)
  }

  claim loose.value(text) == strings.nth_fibonacci(text.size + 3) - 2 - spare.value()
  claim text[0] == '1', not has_00(text)

  limit = max(text.size, 64 * spare.words.size)
  words.all_are_below(spare.words, limit)
  words.high_digits_are_zeros(spare.words, text.size - 1, limit)
  value_of_flipped(text, spare.words)

  // Two neighboring zeros would be two neighboring ones in the spare digits.
  prove every at in 1..text.size { not (text[at - 1] == '0' and text[at] == '0') } by {
    words.digit_is_spaced(spare.words, text.size - at)
  }
}
