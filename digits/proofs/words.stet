// Ties a list of words to the string of digits that it holds.
part of words

// What a string is worth if its last two places are worth `weight` and `next`.
spec fn worth_at(n: Int, weight: Int, next: Int) -> Int {
  (next - weight) * strings.value(n) + (2 * weight - next) * strings.worth(n).lowered
}

spec fn digits_from(words: [u64], index: Int, bit: Int) -> Int {
  require 0 <= index < words.size, 0 <= bit <= 64

  strings.joined(string_from(words, index + 1), Int(words[index]) >> bit, 64 - bit)
}

proof fn next_digit(words: [u64], index: Int, bit: Int, weight: Int, next: Int) {
  require 0 <= index < words.size, 0 <= bit < 64
  claim worth_at(digits_from(words, index, bit), weight, next)
    == worth_at(digits_from(words, index, bit + 1), next, weight + next)
      + if has_one(words[index], bit) { weight } else { 0 }

  strings.next_bit(string_from(words, index + 1), words[index], bit)
}

pub proof fn spacing_of_words(words: [u64]) {
  claim has_no_neighbors(words) == strings.is_spaced(string(words))

  spacing_from(words, 0)
  if words.size > 0 { spacing_above(words[0], 0) }
}

proof fn spacing_from(words: [u64], index: Int) {
  require 0 <= index <= words.size
  decreases words.size - index
  claim strings.is_spaced(string_from(words, index))
    == ((index == words.size or strings.is_spaced(words[index]))
      and every i in index + 1..words.size { is_spaced_above(words[i], words[i - 1]) })

  if index < words.size {
    spacing_from(words, index + 1)
    strings.spacing_of_joined(string_from(words, index + 1), words[index], 64)
    if index + 1 < words.size { spacing_above(words[index + 1], words[index]) }
  }
}

proof fn spacing_above(word: u64, word_below: u64) {
  claim is_spaced_above(word, word_below)
    == (strings.is_spaced(word) and (word % 2 == 0 or word_below < 1 << 63))

  strings.spacing_of_word(word)
}

// Two lists that have the same words from some index up have the same digits there.
pub proof fn same_words_from(a: [u64], b: [u64], index: Int) {
  require index >= 0, every i in index..max(a.size, b.size) { word_at(a, i) == word_at(b, i) }
  decreases max(a.size, b.size) - index
  claim string_from(a, index) == string_from(b, index)

  if index < max(a.size, b.size) { same_words_from(a, b, index + 1) }
}

pub spec fn word_at(words: [u64], index: Int) -> u64 {
  if 0 <= index < words.size { words[index] } else { 0 }
}

// The highest words that differ decide which string is smaller.
pub proof fn order_from(a: [u64], b: [u64], index: Int) {
  require index >= 0
  decreases index
  claim if string_from(a, index) < string_from(b, index) { string(a) < string(b) }

  if index > 0 { order_from(a, b, index - 1) }
}

pub proof fn same_string_same_words(a: [u64], b: [u64], count: Int) {
  require count >= 0, string(a) == string(b)
  decreases count
  claim string_from(a, count) == string_from(b, count)
  claim every i in 0..count { word_at(a, i) == word_at(b, i) }

  if count > 0 { same_string_same_words(a, b, count - 1) }
}

proof fn lowered_from(words: [u64], moved: [u64], index: Int) {
  require index >= 0, moved.size >= words.size
  require every i in 0..moved.size {
    moved[i] == (word_at(words, i) >> 1) | (word_at(words, i + 1) <<% 63)
  }

  decreases moved.size - index
  claim string_from(moved, index) == string_from(words, index) / 2

  if index < moved.size {
    lowered_from(words, moved, index + 1)
    (word, above) = (word_at(words, index), word_at(words, index + 1))
    prove (word >> 1) | (above <<% 63) == word / 2 + (Int(above % 2) << 63)
  }
}

// The lowest word that isn't zero decides how a string ends.
pub proof fn ending_of_words(words: [u64], lowest: Int, index: Int) {
  require 0 <= index <= lowest < words.size, words[lowest] != 0
  require every i in 0..lowest { words[i] == 0 }
  decreases lowest - index
  claim string_from(words, index) > 0
  claim golden.ends_evenly(string_from(words, index)) == (words[lowest].trailing_zeros() % 2 == 0)

  if index < lowest {
    ending_of_words(words, lowest, index + 1)
    golden.ending_of_zeros(string_from(words, index + 1), 64)
  } else {
    golden.ending_of_joined(string_from(words, index + 1), words[index], 64)
    golden.ending_of_word(words[index])
  }
}

pub proof fn previous_of_words(words: [u64], less: [u64], lowest: Int, index: Int) {
  require 0 <= index <= lowest < words.size, less.size == words.size, words[lowest] != 0
  require every i in 0..lowest {
    words[i] == 0 and less[i] == golden.filler(words[lowest].trailing_zeros() % 2 == 0)
  }

  require less[lowest] == golden.previous(words[lowest])
  require every i in lowest + 1..words.size { less[i] == words[i] }
  decreases lowest - index
  claim string_from(words, index) > 0
  claim string_from(less, index) == golden.previous(string_from(words, index))

  if index < lowest {
    previous_of_words(words, less, lowest, index + 1)
    ending_of_words(words, lowest, index + 1)
    golden.ending_of_zeros(string_from(words, index + 1), 64)
  } else {
    golden.ending_of_joined(string_from(words, index + 1), words[index], 64)
  }
}

pub proof fn zeros_from(words: [u64], index: Int) {
  require index >= 0, every i in index..words.size { words[i] == 0 }
  claim string_from(words, index) == 0
}

pub proof fn each_word_is_spaced(words: [u64]) {
  require strings.is_spaced(string(words))
  claim every i in 0..words.size { strings.is_spaced(words[i]) } by {
    spacing_above(words[i], if i == 0 { 0 } else { words[i - 1] })
  }

  spacing_of_words(words)
}

pub proof fn string_is_below(words: [u64], index: Int) {
  require 0 <= index <= words.size
  decreases words.size - index
  claim string_from(words, index) < 1 << (64 * (words.size - index))

  if index < words.size {
    string_is_below(words, index + 1)
    shift_of_sum(64, 64 * (words.size - index - 1))
  }
}

pub proof fn top_word_is_above(words: [u64], index: Int) {
  require 0 <= index < words.size
  decreases words.size - index

  spec top = words.size - 1
  claim string_from(words, index)
    == strings.joined(words[top], string_from(words[..top], index), 64 * (top - index))

  if index < top {
    top_word_is_above(words, index + 1)
    shift_of_sum(64, 64 * (top - index - 1))
  }
}

pub proof fn width_of_words(words: [u64]) {
  require words.last() is some(top) and top != 0

  spec width = 64 * words.size - words[words.size - 1].leading_zeros()
  claim string(words) < 1 << width <= 2 * string(words)

  (size, top) = (words.size - 1, words[words.size - 1])
  bits = 64 - top.leading_zeros()
  top_word_is_above(words, 0)
  string_is_below(words[..size], 0)
  shift_of_sum(bits, 64 * size)
}

pub proof fn single_one(words: [u64], place: Int) {
  require place >= 0, words.size == place / 64 + 1, words[place / 64] == 1 << (place % 64)
  require every i in 0..place / 64 { words[i] == 0 }
  claim string(words) == 1 << place

  top_word_is_above(words, 0)
  zeros_from(words[..place / 64], 0)
}

pub spec fn has_11_at(words: [u64], place: Int) -> Bool {
  has_digit(words, place) and has_digit(words, place - 1)
}

pub proof fn digit_is_spaced(words: [u64], place: Int) {
  require has_no_neighbors(words), place >= 1
  claim not has_11_at(words, place)
}

pub proof fn digits_are_spaced(words: [u64]) {
  require every place in 1..64 * words.size { not has_11_at(words, place) }
  claim has_no_neighbors(words)

  prove every i in 0..words.size { is_spaced_above(words[i], word_at(words, i - 1)) } by {
    prove i == 0 or not has_11_at(words, 64 * i)
    prove every bit in 1..64 { not (has_one(words[i], bit) and has_one(words[i], bit - 1)) } by {
      prove not has_11_at(words, 64 * i + bit)
    }
  }
}

pub proof fn lowest_one_is_found(words: [u64], index: Int) {
  require 0 <= index < words.size, words[index] != 0, every i in 0..index { words[i] == 0 }

  spec zeros = 64 * index + words[index].trailing_zeros()
  claim has_digit(words, zeros), every place in 0..zeros { not has_digit(words, place) }

  word = words[index]
  prove every bit in 0..64 { bit >= word.trailing_zeros() or not has_one(word, bit) } by bits
}
