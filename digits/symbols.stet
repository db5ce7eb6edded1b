// Reads and writes Fibonacci digits as text, the highest first, a word at a time.
import masks

// There has to be a word at the top, and zeros at the start of that one are left out.
pub simd fn write(words: [u64]) -> Text {
  require words.size > 0

  top = words[words.size - 1]
  top_size = max(top.bit_width(), 1)
  var bytes = List.filled(max(top_size + 64 * (words.size - 1), 64), u8(0))

  // The next word writes over whatever is left beyond the top one's digits.
  write_word(edit bytes, 0, top << (64 - top_size))
  for i in 0..words.size - 1 {
    write_word(edit bytes, top_size + 64 * i, words[words.size - 2 - i])
  }

  bytes.truncate(top_size + 64 * (words.size - 1))
  bytes.into_text() else panic("zeros and ones are text")
}

inline fn write_word(edit bytes: [u8], start: Size, word: u64) {
  require start + 64 <= bytes.size

  var lowest_first = [u8(0); 64]
  for k in 0..64 {
    lowest_first[k] = if (word >> k) & 1 == 1 { '1' } else { '0' }
  }

  for k in 0..64 { bytes[start + k] = lowest_first[63 - k] }
}

// Returns the words, which may have neighboring ones, or none if there's anything but 0 and 1.
pub simd fn read_words(bytes: [u8]) -> List<u64>? {
  var words = List<u64>(), strays = [u8(0); 64]
  words.reserve_exact(bytes.size.ceil_div(64))
  for i in 0..bytes.size / 64 {
    start = bytes.size - 64 * (i + 1)
    words.push(read_word(bytes[start..start + 64], edit strays))
  }

  top_size = bytes.size % 64
  if top_size > 0 {
    var padded = [u8('0'); 64]
    padded[64 - top_size..].copy_from(bytes[..top_size])
    words.push(read_word(padded, edit strays))
  }

  if masks.bitmask_x64(k => strays[k] > 1) != 0 { none } else { words }
}

// A symbol that isn't a digit leaves a number above 1 in `strays`.
inline fn read_word(bytes: [u8], edit strays: [u8; 64]) -> u64 {
  require bytes.size == 64

  var digits = [u8(0); 64]
  for k in 0..64 { digits[k] = bytes[63 - k] ^ '0' }
  for k in 0..64 { strays[k] |= digits[k] }
  masks.bitmask_x64(k => digits[k] == 1)
}
