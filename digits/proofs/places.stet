// What a list of words is worth, a digit at a time from the lowest.
part of words

// What the digits below this place are worth.
pub spec fn value_below(words: [u64], place: Int) -> Int {
  decreases place
  claim result >= 0

  if place <= 0 { return 0 }
  digit = if has_digit(words, place - 1) { strings.nth_fibonacci(place + 1) } else { 0 }
  value_below(words, place - 1) + digit
}

pub proof fn zeros_add_nothing(words: [u64], low: Int, high: Int) {
  require low <= high, every place in low..high { not has_digit(words, place) }
  decreases high - low
  claim value_below(words, high) == value_below(words, low)

  if low < high { zeros_add_nothing(words, low, high - 1) }
}

pub proof fn all_are_below(words: [u64], limit: Int) {
  require every place in limit..64 * words.size { not has_digit(words, place) }
  claim value_below(words, limit) == value(words)

  if words.size > 0 { value_is_split(words, words.size - 1, 64) }
  zeros_add_nothing(words, min(limit, 64 * words.size), max(limit, 64 * words.size))
}

proof fn value_is_split(words: [u64], index: Int, bit: Int) {
  require 0 <= index < words.size, 0 <= bit <= 64
  decreases (index, bit)

  spec place = 64 * index + bit
  spec (weight, next) = (strings.nth_fibonacci(place + 2), strings.nth_fibonacci(place + 3))
  claim value(words)
    == value_below(words, place) + worth_at(digits_from(words, index, bit), weight, next)

  if bit > 0 {
    value_is_split(words, index, bit - 1)
    next_digit(words, index, bit - 1, strings.nth_fibonacci(place + 1), weight)
  } else if index > 0 {
    value_is_split(words, index - 1, 64)
  }
}

// A number that had a zero in this place now has a one, if `is_set`.
pub proof fn one_is_added(before: [u64], after: [u64], place: Int, is_set: Bool) {
  require after.size == before.size, 0 <= place < 64 * before.size, not has_digit(before, place)
  require every other in 0..64 * before.size {
    has_digit(after, other) == if other == place { is_set } else { has_digit(before, other) }
  }

  claim value(after) == value(before) + if is_set { strings.nth_fibonacci(place + 2) } else { 0 }

  prove every limit in 0..=64 * before.size {
    value_below(after, limit)
      == value_below(before, limit)
        + if is_set and place < limit { strings.nth_fibonacci(place + 2) } else { 0 }
  }

  all_are_below(before, 64 * before.size)
  all_are_below(after, 64 * before.size)
}

// Digits with no neighboring ones are worth less than a one in the place above them.
pub proof fn value_below_is_small(words: [u64], place: Int) {
  require has_no_neighbors(words), place >= -1
  decreases place + 1
  claim value_below(words, place) < strings.nth_fibonacci(place + 2)

  if place > 0 {
    value_below_is_small(words, place - 1)
    value_below_is_small(words, place - 2)
    if place > 1 { digit_is_spaced(words, place - 1) }
  }
}

// This is the step of one_below, which moves a word's digits up until `bit` is the highest.
pub proof fn top_one_is_found(word: u64, bit: Int) {
  require 0 <= bit < 64

  spec moved = word <<% (63 - bit)
  spec top = if moved == 0 { -1 } else { bit - moved.leading_zeros() }
  claim moved == 0 or has_one(word, top) by bits
  claim every other in 0..64 { not (top < other <= bit and has_one(word, other)) } by bits
}

// How many ones are below this place.
pub spec fn ones_below(words: [u64], place: Int) -> Int {
  decreases place

  if place <= 0 { return 0 }
  ones_below(words, place - 1) + if has_digit(words, place - 1) { 1 } else { 0 }
}

pub proof fn zeros_are_not_counted(words: [u64], low: Int, high: Int) {
  require low <= high, every place in low..high { not has_digit(words, place) }
  decreases high - low
  claim ones_below(words, high) == ones_below(words, low)

  if low < high { zeros_are_not_counted(words, low, high - 1) }
}

pub proof fn word_is_counted(words: [u64], index: Int, bit: Int) {
  require 0 <= index < words.size, 0 <= bit < 64
  decreases 64 - bit
  claim ones_below(words, 64 * index + 64)
    == ones_below(words, 64 * index + bit) + (words[index] >> bit).count_ones()

  if bit < 63 { word_is_counted(words, index, bit + 1) }
}

// A number that's less than a one in some place has no ones from there up.
pub proof fn high_digits_are_zeros(words: [u64], low: Int, high: Int) {
  require 0 <= low <= high, value_below(words, high) < strings.nth_fibonacci(low + 2)
  decreases high - low
  claim every place in low..high { not has_digit(words, place) }
  claim strings.nth_fibonacci(low + 2) <= strings.nth_fibonacci(high + 2)

  if low < high { high_digits_are_zeros(words, low, high - 1) }
}

pub proof fn raised_is_spaced(moved: [u64], words: [u64], places: Int) {
  require is_raised(moved, words, places), has_no_neighbors(words)
  claim strings.is_spaced(string(moved))

  // Two neighbors would have been neighbors before they moved.
  prove every place in 1..64 * moved.size { not has_11_at(moved, place) }

  digits_are_spaced(moved)
  spacing_of_words(moved)
}

// Digits keep their value if they move by no places, or if there are none.
pub proof fn value_is_unmoved(moved: [u64], words: [u64], places: Int, limit: Int) {
  require is_raised(moved, words, places), places == 0 or words.is_empty()
  decreases limit
  claim value_below(moved, limit) == value_below(words, limit)

  // The digit just below the limit is the same in both, and so are those below it.
  if limit > 0 { value_is_unmoved(moved, words, places, limit - 1) }
}

// Raising each word by a place or two raises each digit.
proof fn words_are_raised(moved: [u64], words: [u64], places: Int) {
  require 1 <= places <= 2, moved.size > words.size
  require every i in 0..moved.size {
    moved[i] == (word_at(words, i) <<% places) | (word_at(words, i - 1) >> (64 - places))
  }

  claim is_raised(moved, words, places)

  prove every i in 0..moved.size {
    moved[i] == raised_word(word_at(words, i), word_at(words, i - 1), places)
  }
}

// The string of the digits from this place up. Below place 0, it goes on with zeros.
spec fn string_above(words: [u64], place: Int) -> Int {
  decreases 64 * words.size - place

  if place >= 64 * words.size { return 0 }
  2 * string_above(words, place + 1) + if has_digit(words, place) { 1 } else { 0 }
}

proof fn places_make_words(words: [u64], index: Int, bit: Int) {
  require 0 <= index < words.size, 0 <= bit <= 64
  decreases (words.size - index, 64 - bit)
  claim string_above(words, 64 * index + bit) == digits_from(words, index, bit)

  if bit < 64 {
    places_make_words(words, index, bit + 1)
    strings.next_bit(string_from(words, index + 1), words[index], bit)
  } else if index + 1 < words.size {
    places_make_words(words, index + 1, 0)
  }
}

proof fn zeros_are_appended(words: [u64], places: Int) {
  require places >= 0
  decreases places
  claim string_above(words, -places) == string(words) << places

  if places > 0 {
    zeros_are_appended(words, places - 1)
  } else if words.size > 0 {
    places_make_words(words, 0, 0)
  }
}

proof fn raised_above(moved: [u64], words: [u64], places: Int, place: Int) {
  require is_raised(moved, words, places), 0 <= place <= 64 * moved.size
  decreases 64 * moved.size - place
  claim string_above(moved, place) == string_above(words, place - places)

  if place < 64 * moved.size { raised_above(moved, words, places, place + 1) }
}

// Raising each digit shifts the whole string.
proof fn raised_is_shifted(moved: [u64], words: [u64], places: Int) {
  require is_raised(moved, words, places)
  claim string(moved) == string(words) << places

  raised_above(moved, words, places, 0)
  zeros_are_appended(moved, 0)
  zeros_are_appended(words, places)
}
