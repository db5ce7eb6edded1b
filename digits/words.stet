// Strings of Fibonacci digits, kept 64 to a word with the lowest word first.
import ../proofs/golden
import ../proofs/strings

part proofs/words, proofs/places

must only panic explicitly

// Returns a word of the string, which is thought of as having zeros beyond both of its ends.
pub inline fn at(words: [u64], index: Int) -> u64 { words.get(index) else 0 }

// Whether the digit in this place is a one. There are none below place 0.
pub inline fn is_one(words: [u64], place: Int) -> Bool {
  claim result == has_digit(words, place)

  place >= 0 and (at(words, place / 64) >> (place % 64)) & 1 == 1
}

// Returns the place of the highest one that's below `limit`, or none if there are only zeros there.
pub fn one_below(words: [u64], limit: Int) -> Int? {
  claim if result is some(place) { place < limit and has_digit(words, place) }
  claim every place in (result else -1) + 1..limit { not has_digit(words, place) }

  var end = limit
  while end > 0 {
    invariant end <= limit, every place in end..limit { not has_digit(words, place) }

    (index, bit) = ((end - 1) / 64, (end - 1) % 64)
    proof top_one_is_found(at(words, index), bit)
    digits = at(words, index) <<% (63 - bit)
    if digits != 0 { return end - 1 - digits.leading_zeros() }
    end = 64 * index
  }

  none
}

// Whether no two ones are neighbors, within a word or across two. A word or two take no call.
pub inline fn is_spaced(words: [u64]) -> Bool {
  claim result == has_no_neighbors(words)
  claim neighbors.calls.size <= words.size

  match words {
    [] => true
    [only] => neighbors(only, 0) == 0
    [low, high] => neighbors(low, 0) | neighbors(high, low) == 0
    else => are_all_spaced(words)
  }
}

simd fn are_all_spaced(words: [u64]) -> Bool {
  require words.size > 0
  claim result == has_no_neighbors(words)

  var found = neighbors(words[0], 0)
  for i in 1..words.size { found |= neighbors(words[i], words[i - 1]) }
  found == 0
}

// Marks each one in a word that has a one just below it.
inline fn neighbors(word: u64, word_below: u64) -> u64 {
  claim (result == 0) == is_spaced_above(word, word_below) by bits

  word & ((word <<% 1) | (word_below >> 63))
}

// Drops the words of zeros at the top. If that's most of a long list, it frees their memory too,
// since a caller may keep many small differences of long numbers.
pub fn trim(edit words: List<u64>) {
  claim words.last() != 0, string(words) == string(old words)

  size = words.size
  while words.last() == 0 { _ = words.pop() }
  if size - words.size > max(words.size, 8) { words.shrink_to_fit() }
}

// Moves every digit up by some places. The result may have zeros at the top.
pub fn raised(words: [u64], places: Int) -> List<u64> {
  require places >= 0
  claim is_raised(result, words, places)
  claim string(result) == string(words) << places by { raised_is_shifted(result, words, places) }
  claim never panics

  (skipped, bits) = (places / 64, places % 64)
  List.filled_by(
    skipped + words.size + 1,
    i => raised_word(at(words, i - skipped), at(words, i - skipped - 1), bits),
  )
}

// Moves a word's digits up, and fills the gap from the top of the word below.
inline fn raised_word(word: u64, word_below: u64, bits: Int) -> u64 {
  require 0 <= bits < 64
  claim every bit in 0..64 {
    has_one(result, bit)
      == if bit >= bits { has_one(word, bit - bits) } else { has_one(word_below, bit + 64 - bits) }
  } by bits

  if bits == 0 { word } else { (word <<% bits) | (word_below >> (64 - bits)) }
}

// Does what `raised` does, for one or two places. It's here only for speed: a shift or a golden
// multiple does little else, and on a few words a loop for any number of places slows it by 10% to
// 30%.
pub simd fn raised_near(words: [u64], places: Int) -> List<u64> {
  require 1 <= places <= 2
  claim is_raised(result, words, places)
  claim string(result) == string(words) << places by { raised_is_shifted(result, words, places) }
  claim never panics

  var moved = List<u64>()
  moved.reserve_exact(words.size + 1)
  moved.push(at(words, 0) <<% places)
  for i in 1..words.size {
    moved.push((words[i] <<% places) | (words[i - 1] >> (64 - places)))
  }

  moved.push(at(words, words.size - 1) >> (64 - places))
  proof words_are_raised(moved, words, places)
  moved
}

// Moves every digit down by one place, and drops the last. The result may have zeros at the top.
pub simd fn lowered(words: [u64]) -> List<u64> {
  claim string(result) == string(words) / 2

  var moved = List<u64>()
  moved.reserve_exact(words.size)
  for i in 1..words.size { moved.push((words[i - 1] >> 1) | (words[i] <<% 63)) }
  moved.push(at(words, words.size - 1) >> 1)
  proof lowered_from(words, moved, 0)
  moved
}

// The rule that no two ones are neighbors, stated a digit at a time.
pub spec fn has_no_neighbors(words: [u64]) -> Bool {
  every i in 0..words.size {
    is_spaced_above(words[i], if i == 0 { 0 } else { words[i - 1] })
  }
}

spec fn is_spaced_above(word: u64, word_below: u64) -> Bool {
  not (has_one(word, 0) and has_one(word_below, 63))
    and every bit in 1..64 { not (has_one(word, bit) and has_one(word, bit - 1)) }
}

// Whether the digit in this place is a one, counting from 0 at the right.
pub spec fn has_digit(words: [u64], place: Int) -> Bool {
  place >= 0 and has_one(word_at(words, place / 64), place % 64)
}

// Whether `moved` has just the digits of `words`, each this many places higher.
pub spec fn is_raised(moved: [u64], words: [u64], places: Int) -> Bool {
  0 <= places <= 64 * (moved.size - words.size) and every place in 0..64 * moved.size {
    has_digit(moved, place) == has_digit(words, place - places)
  }
}

pub spec fn has_one(word: u64, bit: Int) -> Bool { 0 <= bit < 64 and (word >> bit) & 1 == 1 }

// The sum of the Fibonacci numbers that the digits stand for.
pub spec fn value(words: [u64]) -> Int {
  claim result == strings.value(string(words))

  var total = 0, weight = 1, next = 2
  for i, word in words {
    invariant strings.value(string(words)) == total + worth_at(string_from(words, i), weight, next)

    for bit in 0..64 {
      invariant strings.value(string(words))
        == total + worth_at(digits_from(words, i, bit), weight, next)

      proof next_digit(words, i, bit, weight, next)
      if has_one(word, bit) { total += weight }
      (weight, next) = (next, weight + next)
    }
  }

  total
}

// All the digits as one string, in the form that proofs/strings.stet describes.
pub spec fn string(words: [u64]) -> Int { string_from(words, 0) }

// The digits of one word and of all those above it.
pub spec fn string_from(words: [u64], index: Int) -> Int {
  decreases words.size - index
  claim result >= 0

  if 0 <= index < words.size { (string_from(words, index + 1) << 64) + words[index] } else { 0 }
}
