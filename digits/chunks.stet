// Turns digits into numbers that can be multiplied, and back, a chunk of 16 or 32 digits at a time.
//
// A chunk's *value* is what its digits would be worth at the end of a number, and its *lowered*
// value is what they'd be worth one place lower. Those two fix its worth in any place, since
// n places higher it's worth
//
//     F(n + 1) value + F(n) lowered
//
// Its *skew* is value / phi - lowered. Moving digits up by a place multiplies their value by about
// phi, and their skew by just -1 / phi. In Zeckendorf form, a chunk's skew is between -1 / phi and
// 1 / phi^2, or -0.618 and 0.382.
//
// Chunks can be scaled and added as they are. Then one whose value is too large has to carry to the
// left, and one whose skew is too large has to carry to the right.
import ./block { Block, Lanes }
import ./carry
import ./lanes
import ./word { fibonacci }

const phi = (1.0 + F64(5.0).sqrt()) / 2.0
pub const root_5 = F64(5.0).sqrt()

// The Lucas number L(n) is phi^n + phi^-n for an even n. So moving digits up by 8 or 16 places
// multiplies their value by about these, which are 47 and 2,207.
const lucas_8 = fibonacci[7] + fibonacci[9]
pub const lucas_16 = fibonacci[15] + fibonacci[17]

// What each 16 digits of a block are worth, the lowest first.
pub data Weights { values: [u16; 32], lowered: [u16; 32] }

pub inline fn weigh(digits: Block) -> Weights {
  bytes = block.bytes(digits)
  var values: Lanes = [0; 64], lowered: Lanes = [0; 64]
  for k in 0..64 {
    values[k] = nibbles[2][bytes[k] & 15] +% nibbles[6][bytes[k] >> 4]
    lowered[k] = nibbles[1][bytes[k] & 15] +% nibbles[5][bytes[k] >> 4]
  }

  // Each high byte is 8 places above its low one.
  var weights = Weights { values: [0; 32], lowered: [0; 32] }
  for k in 0..32 {
    (value, lower) = (u16(values[2 * k + 1]), u16(lowered[2 * k + 1]))
    weights.values[k] = u16(values[2 * k]) + u16(fibonacci[9]) * value + u16(fibonacci[8]) * lower
    weights.lowered[k] = u16(lowered[2 * k]) + u16(fibonacci[8]) * value + u16(fibonacci[7]) * lower
  }

  weights
}

// What four digits are worth if the lowest stands for F(n), for each n from 1.
const nibbles: [[u8; 16]; 7] = weigh_nibbles()

fn weigh_nibbles() -> [[u8; 16]; 7] {
  var worths = [[u8(0); 16]; 7]
  for n in 1..7 {
    for nibble in 0..16 { worths[n][nibble] = word.weigh_byte(nibble, n) }
  }

  worths
}

// A block's 16 chunks of 32 digits, which may be far out of range. Each has its exact value modulo
// 2^32, its rough value in units of phi^32, and its rough skew. Those two have to be below 2^16.
pub data Chunks { values: [u32; 16], sizes: [F32; 16], skews: [F32; 16] }

pub const no_chunks = Chunks { values: [0; 16], sizes: [0.0; 16], skews: [0.0; 16] }

pub const size_of_one = F32(phi.powi(-32))

// The largest factor whose chunks `settle` can take.
pub const max_factor = 1 << 15

// The result may have zeros at the top.
pub simd fn times(digits: [u64], digit_count: Size, factor: u16) -> List<u64> {
  require factor <= max_factor

  // A bit of the factor adds less than one and a half digits.
  settle(digit_count + factor.bit_width() * 3 / 2 + 2, start => {
    weights = weigh(block.load_padded(digits, start))
    var chunks = no_chunks
    (values, lowered) = (paired(weights.values), paired(weights.lowered))
    for k in 0..16 {
      (low, high) = (values[k] & 0xffff, values[k] >> 16)
      (low_lowered, high_lowered) = (lowered[k] & 0xffff, lowered[k] >> 16)
      value = low + u32(fibonacci[17]) * high + u32(fibonacci[16]) * high_lowered
      skew = skew_of(high, high_lowered).mul_add(F32(phi.powi(-16)), skew_of(low, low_lowered))
      chunks.values[k] = value *% u32(factor)
      chunks.sizes[k] = F32(value) * (F32(factor) * size_of_one)
      chunks.skews[k] = skew * F32(factor)
    }

    chunks
  })
}

// Nearly all of the product cancels, so 1 / phi is taken in two parts.
inline fn skew_of(value: u32, lowered: u32) -> F32 {
  F32(value).mul_add(inverse_phi_rest, F32(value).mul_add(inverse_phi, -F32(lowered)))
}

const inverse_phi = F32(1.0 / phi)
const inverse_phi_rest = F32(1.0 / phi - F64(inverse_phi))

// Returns a whole number between -2^22 and 2^22, modulo 2^32. It's the last bits of this sum.
pub inline fn wrapped(whole: F32) -> u32 { (whole + F32(3 << 22)).bits() -% F32(3 << 22).bits() }

// Returns the digits of a number that has at most `max_digits` of them, given its chunks for the
// block that starts at each word. The result may have zeros at the top.
//
// Each carry is estimated from the chunks on its two sides, so none waits for another. That's close
// enough to leave each chunk with a value that has 32 digits, and a lowered value that's either the
// one that those digits have, or one more. The one more is worth a digit two places below the
// chunk. So the number is the sum of two strings of digits, and an ordinary addition ends it.
pub inline fn settle(max_digits: Size, chunks_at: fn(Size) -> Chunks) -> List<u64> {
  // sum_of_digits needs four zeros above the number.
  size = (max_digits + 4).ceil_div(64)
  padded = size.round_up(8)
  var buffer = List.filled(2 * padded, u64(0))
  var chunks = chunks_at(padded - 8), above = Carries.into(no_chunks, chunks)
  for start in reverse 0..padded by 8 {
    below = if start > 0 { chunks_at(start - 8) } else { no_chunks }
    carries = Carries.into(chunks, below)

    // Nothing comes up into the lowest chunk, and its skew doesn't matter.
    var values = copy carries.values
    if start == 0 {
      for k in 0..16 {
        values[k] = if k == 0 { 0 } else { values[k] }
      }
    }

    // A chunk gives up what its carry out is worth 32 places higher.
    for k in 0..16 {
      out_value = if k == 15 { above.values[0] } else { carries.values[k + 1] }
      out_lowered = if k == 15 { above.lowered[0] } else { carries.lowered[k + 1] }
      values[k] +%= chunks.values[k]
        -% (out_value *% u32(fibonacci[33]))
        -% (out_lowered *% u32(fibonacci[32]))

      values[k] |= if carries.skews[k] < even_threshold { extra_if_even } else { 0 }
      values[k] |= if carries.skews[k] < odd_threshold { extra_if_even << 1 } else { 0 }
    }

    block.store(edit buffer, start, joined(values))
    (chunks, above) = (below, carries)
  }

  sum_of_digits(edit buffer[..padded], edit buffer[padded..], size)
}

// A chunk's skew tells whether it has the one more, once its last digit is known. In Zeckendorf
// form, the skew is below -1 / phi^3 = -0.236 just if that digit is 1. The one more takes 1 from
// it.
//
//     last digit    with the one more    without it          halfway between
//         0         -1.236 to -0.618     -0.236 to  0.382        -0.427
//         1         -1.618 to -1.236     -0.618 to -0.236        -0.927
//
// So a skew has to be off by 0.19 to give the wrong answer, and floats leave it within about 0.02.
const even_threshold: F32 = -0.427
const odd_threshold: F32 = -0.927

// A chunk's value is marked with this if it has the one more should its last digit be 0, and with
// the next bit up if it does should that be 1.
const extra_if_even: u32 = 1 << 30

// Replaces the marked values by their digits, and adds the digits that their marks call for.
simd fn sum_of_digits(edit words: [u64], edit extras: [u64], size: Size) -> List<u64> {
  claim result.size == size + 1

  var extras_above = [u32(0); 16]
  for start in reverse 0..words.size by 8 {
    invariant every k in 0..16 { extras_above[k] & ~extra_if_even == 0 }
    invariant every i in (start + 7) / 8 * 8..min(words.size, extras.size) {
      lanes.has_no_aligned_11(extras[i])
    }

    marked = split(block.load(words, start))
    var values = [F32(0); 16], own = [u32(0); 16], lower = [u32(0); 16]
    for k in 0..16 { values[k] = F32(marked[k] & (extra_if_even - 1)) }
    digits = digits_of(values)
    for k in 0..16 { own[k] = (marked[k] >> Int(digits[k] & 1)) & extra_if_even }
    for k in 0..16 {
      lower[k] = if k == 15 { extras_above[0] } else { own[k + 1] }
    }

    // Each extra digit is alone in its chunk, as the sum below needs.
    prove every k in 0..16 { lower[k] & ~extra_if_even == 0 }
    prove every k in 0..8 { lanes.has_no_aligned_11(joined(lower)[k]) }
    block.store(edit words, start, joined(digits))
    block.store(edit extras, start, joined(lower))
    extras_above = own
  }

  var total = carry.sum_of_chunks(extras[..size], words[..size])

  // A carry leaves a chunk's value well above zero, so a chunk that's empty, or nearly, borrows.
  // Its carry out is a value of -1 and a lowered value of 0, which gives it a one in its top place
  // and leaves the chunk above to make that up. The chunks above these words were cut off, so the
  // last such one is still here, over the four zeros that `settle` left room for. Any other top
  // digits mean that the number was negative or too long.
  if total[size] != 0 or total[size - 1] >> 60 != 0b1000 { panic("the chunks were out of range") }
  total[size - 1] ^= 1 << 63
  total
}

// The value and lowered value that each chunk gets from the one below, and its skew after that.
type Carries { values: [u32; 16], lowered: [u32; 16], skews: [F32; 16] }

inline fn Carries.into(chunks: Chunks, below: Chunks) -> Carries {
  var carries = Carries { values: [0; 16], lowered: [0; 16], skews: [0.0; 16] }
  for k in 0..16 {
    // A carry that needn't be whole could leave a size of 0.585 below, and a skew of -0.618 here.
    // Those are the middles of the ranges that are allowed. A size may be from 0 to F(34) / phi^32,
    // which is 1.17, and a skew from -1.618 to 0.382.
    size = (if k == 0 { below.sizes[15] } else { chunks.sizes[k - 1] }) - 0.585
    skew = -0.618 - chunks.skews[k]
    ideal_value = skew.mul_add(F32(1.0 / root_5), size)
    ideal_lowered = ideal_value.mul_add(inverse_phi, -skew)

    // Rounding in this way misses the size by at most 0.48, and the skew by at most 0.91.
    lowered = ideal_lowered.round_half_even()
    value = (ideal_lowered - lowered).mul_add(0.3, ideal_value).round_half_even()
    carries.values[k] = wrapped(value)
    carries.lowered[k] = wrapped(lowered)
    carries.skews[k] = chunks.skews[k] + value.mul_add(inverse_phi, -lowered)
  }

  carries
}

// Does what word.digits_of does, for values of up to 32 digits, by splitting each in half twice.
// Each split guesses the high half's value, either right or one too high, and then corrects that.
inline fn digits_of(values: [F32; 16]) -> [u32; 16] {
  var both = [u32(0); 16], halves = [u16(0); 32]
  for k in 0..16 {
    guess = values[k].mul_add(1.0 / F32(lucas_16), guess_offset_16).round_half_even()
    high = if worth_16_up(guess) > values[k] { guess - 1.0 } else { guess }
    both[k] = wrapped(values[k] - worth_16_up(high)) | (wrapped(high) <<% 16)
  }

  for k in 0..32 { halves[k] = u16.wrap(both[k / 2] >> (16 * (k % 2))) }
  for k in 0..32 {
    guess = u16((u32(halves[k] +% guess_offset_8) * u32((1 << 16) / lucas_8)) >> 16)
    high = if worth_8_up(guess) > halves[k] { guess -% 1 } else { guess }
    halves[k] = (halves[k] -% worth_8_up(high)) | (high <<% 8)
  }

  var bytes: Lanes = [0; 64], digits = [u32(0); 16]
  for k in 0..64 { bytes[k] = u8.wrap(halves[k / 2] >> (8 * (k % 2))) }
  for k in 0..64 { bytes[k] = byte_digits[bytes[k] & 63] }
  for k in 0..16 {
    var chunk: u32 = 0
    for j in 0..4 { chunk |= u32(bytes[4 * k + j]) << (8 * j) }
    digits[k] = chunk
  }

  digits
}

// Moved up 16 places, digits of value h are worth phi^16 h - F(16) skew. That's L(16) times
// something from h - 0.172 to h + 0.276. So a value whose high half is h, divided by L(16), is
// between h - 0.172 and h + 1.276. With any offset from -0.32 to 0.22, that rounds to h or h + 1.
// Nothing depends on which of those offsets is used.
const guess_offset_16: F32 = -0.15

// In the same way, 8 places higher they're worth from L(8) h - 9 to L(8) h + 12. That quotient is
// rounded down, and any offset from 10 to 36 makes it h or h + 1.
const guess_offset_8: u16 = 16

// What the digits of a value are worth 16 places higher. Their lowered value is (value + 1) / phi,
// rounded down.
inline fn worth_16_up(value: F32) -> F32 {
  lowered = value.mul_add(inverse_phi, inverse_phi).floor()
  value.mul_add(F32(fibonacci[17]), lowered * F32(fibonacci[16]))
}

inline fn worth_8_up(value: u16) -> u16 {
  lowered = u16((u32(value +% 1) * inverse_phi_16) >> 16)
  (u16(fibonacci[9]) *% value) +% (u16(fibonacci[8]) *% lowered)
}

// 2^16 / phi, rounded down, which is close enough for the value of a byte.
const inverse_phi_16 = u32((F64(1 << 16) / phi).to_int() else never)

// The digits of each value that has at most eight of them.
const byte_digits: Lanes = list_byte_digits()

fn list_byte_digits() -> Lanes {
  var digits: Lanes = [0; 64]
  for value in 0..Int(fibonacci[10]) { digits[value] = u8(word.digits_of(u64(value)).1) }
  digits
}

inline fn paired(halves: [u16; 32]) -> [u32; 16] {
  var pairs = [u32(0); 16]
  for k in 0..16 {
    var both: u32 = 0
    for j in 0..2 { both |= u32(halves[2 * k + j]) << (16 * j) }
    pairs[k] = both
  }

  pairs
}

inline fn joined(chunks: [u32; 16]) -> Block {
  var words: Block = [0; 8]
  for k in 0..8 {
    words[k] = u64(chunks[2 * k]) | (u64(chunks[2 * k + 1]) << 32)
  }

  words
}

inline fn split(words: Block) -> [u32; 16] {
  var chunks = [u32(0); 16]
  for k in 0..16 { chunks[k] = u32.wrap(words[k / 2] >> (32 * (k % 2))) }
  chunks
}
