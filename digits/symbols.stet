// Reads and writes Fibonacci digits as text, the highest first, a word at a time.
import masks
import ./words

part proofs/symbols

must only panic explicitly

// There has to be a word at the top, and zeros at the start of that one are left out.
pub simd fn write(digits: [u64]) -> Text {
  require digits.size > 0
  claim is_binary(result), spells(result, digits)
  claim result.size > 0, digits[digits.size - 1] == 0 or result[0] == '1'
  claim never panics

  top = digits[digits.size - 1]
  top_size = max(top.bit_width(), 1)
  var bytes = List.filled(max(top_size + 64 * (digits.size - 1), 64), u8(0))

  // The next word writes over whatever is left beyond the top one's digits.
  write_word(edit bytes, 0, top << (64 - top_size))
  spec size = top_size + 64 * (digits.size - 1)
  prove every at in 0..top_size { bytes[at] == symbol_at(digits, size - 1 - at) }

  for i in 0..digits.size - 1 {
    invariant every at in 0..top_size + 64 * i { bytes[at] == symbol_at(digits, size - 1 - at) }

    write_word(edit bytes, top_size + 64 * i, digits[digits.size - 2 - i])
  }

  bytes.truncate(top_size + 64 * (digits.size - 1))
  proof all_is_written(bytes, digits)
  bytes.into_text() else never
}

inline fn write_word(edit bytes: [u8], start: Size, word: u64) {
  require start + 64 <= bytes.size
  claim every at in 0..bytes.size {
    bytes[at]
      == if start <= at < start + 64 {
        symbol(words.has_one(word, start + 63 - at))
      } else {
        (old bytes)[at]
      }
  }

  var lowest_first = [u8(0); 64]
  for k in 0..64 {
    lowest_first[k] = if (word >> k) & 1 == 1 { '1' } else { '0' }
  }

  for k in 0..64 { bytes[start + k] = lowest_first[63 - k] }
}

// Writes the lowest `size` digits, with ones for zeros and zeros for ones.
pub fn write_flipped(digits: [u64], size: Int) -> Text {
  require size >= 0
  claim result.size == size, is_binary(result)
  claim every place in 0..size { has_digit(result, place) != words.has_digit(digits, place) }
  claim never panics

  bytes =
    List.filled_by(size, at => if words.is_one(digits, size - 1 - at) { u8('0') } else { '1' })
  bytes.into_text() else never
}

// Returns the words, which may have neighboring ones, or none if there's anything but 0 and 1.
pub simd fn read_words(bytes: [u8]) -> List<u64>? {
  claim (result is not none) == is_binary(bytes)
  claim if result is some(found) { spells(bytes, found) }
  claim never panics

  var digits = List<u64>(), strays = [u8(0); 64]
  digits.reserve_exact(bytes.size.ceil_div(64))
  for i in 0..bytes.size / 64 {
    invariant digits.size == i, has_read(bytes, digits, strays)

    start = bytes.size - 64 * (i + 1)
    spec (before, strays_before) = (digits, strays)
    digits.push(read_word(bytes[start..start + 64], edit strays))
    proof word_is_read(bytes, bytes[start..start + 64], before, strays_before, digits, strays)
  }

  top_size = bytes.size % 64
  if top_size > 0 {
    var padded = [u8('0'); 64]
    padded[64 - top_size..].copy_from(bytes[..top_size])
    spec (before, strays_before) = (digits, strays)
    digits.push(read_word(padded, edit strays))
    proof word_is_read(bytes, padded, before, strays_before, digits, strays)
  }

  if masks.bitmask_x64(k => strays[k] > 1) != 0 { none } else { digits }
}

// A symbol that isn't a digit leaves a number above 1 in `strays`.
inline fn read_word(bytes: [u8], edit strays: [u8; 64]) -> u64 {
  require bytes.size == 64
  claim is_word_of(bytes, result, old strays, strays)

  var values = [u8(0); 64]
  for k in 0..64 { values[k] = bytes[63 - k] ^ '0' }
  for k in 0..64 { strays[k] |= values[k] }
  masks.bitmask_x64(k => values[k] == 1)
}

pub spec fn is_binary(text: [u8]) -> Bool {
  every byte in text { byte is '0' | '1' }
}

// Whether the text has a one in this place, counting from 0 at the right.
pub spec fn has_digit(text: [u8], place: Int) -> Bool {
  0 <= place < text.size and text[text.size - 1 - place] == '1'
}

// Whether the text and the words have their ones in just the same places.
pub spec fn spells(text: [u8], digits: [u64]) -> Bool {
  every place in 0..max(text.size, 64 * digits.size) {
    has_digit(text, place) == words.has_digit(digits, place)
  }
}
