// What every Number's type says about its string of digits.
part of zeckendorf

internal proof fn is_well_formed(number: Number) {
  claim strings.is_spaced(number.string()), number.value() == strings.value(number.string())
  claim (number.string() == 0) == number.words.is_empty()

  words.spacing_of_words(number.words)
  if number.words.size > 0 { words.order_from([], number.words, number.words.size - 1) }
}

internal proof fn order_of_numbers(a: Number, b: Number) {
  claim (a.value() < b.value()) == (a.string() < b.string())
  claim (a.value() == b.value()) == (a.string() == b.string())
  claim if a.words.size < b.words.size { a.value() < b.value() }
  claim if a.words.size > b.words.size { a.value() > b.value() }

  is_well_formed(a)
  is_well_formed(b)
  strings.order_is_kept(a.string(), b.string())
  if a.words.size < b.words.size { words.order_from(a.words, b.words, b.words.size - 1) }
  if a.words.size > b.words.size { words.order_from(b.words, a.words, a.words.size - 1) }
}
