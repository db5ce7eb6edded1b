// Converts between Fibonacci digits and numerals in the Lucas base. Both are sums of powers of phi,
// so 16 digits of one make about one digit of the other, and the time is in step with the length.
import ../digits/block
import ../digits/chunks { lucas_16, no_chunks }
import ../digits/word { fibonacci }
import ./numeral
import ./row { Row }

// Returns the numeral, carried.
//
// Write G(j) for F(16j) / F(16), which is t^(j - 1) + t^(j - 3) + ... + t^(1 - j). Chunk j of 16
// digits is worth its value times G(j + 1), plus F(16) lowered - F(15) value times G(j). So the
// numeral's digit i is the sum of the factors of G(i + 1), G(i + 3) and so on.
pub simd fn to_numeral(words: [u64]) -> List<Row> {
  padded = words.size.round_up(8)
  var digits = List.filled(padded / 2 + 1, row.zero)
  var lows_above = [u16(0); 32], sums = row.zero
  for start in reverse 0..padded by 8 {
    weights = chunks.weigh(block.load_padded(words, start))
    var lows = [u16(0); 32], factors = [i32(0); 32]
    for k in 0..32 {
      lows[k] =
        (u16(fibonacci[16]) *% weights.lowered[k]) -% (u16(fibonacci[15]) *% weights.values[k])
    }

    for k in 0..32 {
      factors[k] = i16.wrap(weights.values[k] +% if k == 31 { lows_above[0] } else { lows[k + 1] })
    }

    lows_above = lows
    for j in reverse 0..4 {
      var eight = row.zero
      for k in 0..8 { eight[k] = F64(factors[8 * j + k]) }
      sums = sums_from_top(eight, sums)
      digits[start / 2 + j] = sums
    }
  }

  numeral.carry(edit digits, :lucas)
  digits
}

// Adds to each number every second one above it, given the same sums for the row above.
inline fn sums_from_top(numbers: Row, above: Row) -> Row {
  var twos = row.zero, fours = row.zero, sums = row.zero
  for k in 0..8 {
    twos[k] = numbers[k] + if k < 6 { numbers[k + 2] } else { 0.0 }
  }

  for k in 0..8 {
    fours[k] = twos[k] + if k < 4 { twos[k + 4] } else { 0.0 }
  }

  for k in 0..8 { sums[k] = fours[k] + above[k % 2] }
  sums
}

// Returns the digits of a numeral that isn't negative. They may have zeros at the top.
pub simd fn to_words(take digits: List<Row>) -> List<u64> {
  numeral.carry(edit digits, :lucas)
  top = row.at(digits, digits.size - 1)
  size = 8 * digits.size - 7 + (top.find_last_where(digit => digit != 0.0) else 7)

  // A chunk of 32 digits is worth L(0) = 2 times one Lucas digit, and L(16) times the next.
  chunks.settle(16 * size, start => {
    var floats = [F32(0); 32]
    var pairs = no_chunks
    for j in 0..4 {
      eight = row.at(digits, start / 2 + j)
      for k in 0..8 { floats[8 * j + k] = F32(eight[k]) }
    }

    // The very first digit is worth only 1.
    if start == 0 {
      for k in 0..32 {
        floats[k] = if k == 0 { floats[k] / 2.0 } else { floats[k] }
      }
    }

    for k in 0..16 {
      (low, high) = (floats[2 * k], floats[2 * k + 1])
      value = high.mul_add(F32(lucas_16), low + low)
      pairs.values[k] = chunks.wrapped(value)
      pairs.sizes[k] = value * chunks.size_of_one
      pairs.skews[k] = high.mul_add(1.0 / F32(lucas_16), low) * F32(chunks.root_5)
    }

    pairs
  })
}
