// Why reading and writing a word at a time puts each digit in its place.
part of symbols

spec fn symbol(is_one: Bool) -> u8 {
  if is_one { '1' } else { '0' }
}

spec fn symbol_at(digits: [u64], place: Int) -> u8 { symbol(words.has_digit(digits, place)) }

proof fn all_is_written(text: [u8], digits: [u64]) {
  require digits.size > 0

  spec top = digits[digits.size - 1]

  require text.size == max(top.bit_width(), 1) + 64 * (digits.size - 1)
  require every at in 0..text.size { text[at] == symbol_at(digits, text.size - 1 - at) }

  claim is_binary(text), top == 0 or text[0] == '1'
  claim spells(text, digits)
}

// The text is taken to have zeros before it.
spec fn byte_at(text: [u8], place: Int) -> u8 {
  if 0 <= place < text.size { text[text.size - 1 - place] } else { '0' }
}

spec fn is_clean(strays: [u8; 64]) -> Bool {
  every k in 0..64 { strays[k] <= 1 }
}

spec fn is_word_of(bytes: [u8], word: u64, strays_before: [u8; 64], strays: [u8; 64]) -> Bool {
  bytes.size == 64 and every k in 0..64 {
    words.has_one(word, k) == (bytes[63 - k] == '1')
      and (strays[k] <= 1) == (strays_before[k] <= 1 and bytes[63 - k] is '0' | '1')
  }
}

spec fn has_read(text: [u8], digits: [u64], strays: [u8; 64]) -> Bool {
  opaque
  (every place in 0..64 * digits.size {
    words.has_digit(digits, place) == (byte_at(text, place) == '1')
  })
    and is_clean(strays) == every place in 0..64 * digits.size { byte_at(text, place) is '0' | '1' }
}

proof fn word_is_read(
  text: [u8],
  bytes: [u8],
  before: [u64],
  strays_before: [u8; 64],
  digits: [u64],
  strays: [u8; 64],
) {
  require has_read(text, before, strays_before),
    digits.size == before.size + 1,
    digits[..before.size] == before
  require is_word_of(bytes, digits[before.size], strays_before, strays)
  require every k in 0..64 { bytes[63 - k] == byte_at(text, 64 * before.size + k) }
  claim has_read(text, digits, strays)
}
