// One machine word of Fibonacci digits. Bit i stands for F(i + 2), so from the lowest up the bits
// are worth 1, 2, 3, 5, 8 and so on.
import ../proofs/golden

// F(0) to F(93), which are all the Fibonacci numbers that fit in a u64.
pub const fibonacci: [u64; 94] = fibonacci_numbers()

fn fibonacci_numbers() -> [u64; 94] {
  var numbers = [u64(0); 94]
  numbers[1] = 1
  for i in 2..94 { numbers[i] = numbers[i - 1] + numbers[i - 2] }
  numbers
}

// What a byte is worth if its lowest digit stands for F(0), and if it stands for F(1).
const byte_values: List<(u8, u8)> =
  List.filled_by(256, byte => (weigh_byte(byte, 0), weigh_byte(byte, 1)))

pub fn weigh_byte(byte: Int, lowest: Int) -> u8 {
  var total: u64 = 0
  for i in 0..8 {
    if (byte >> i) & 1 == 1 { total += fibonacci[lowest + i] }
  }

  u8(total)
}

// Returns what the digits are worth if the lowest of them stands for F(lowest).
pub inline fn weigh(digits: u64, lowest: Int) -> u64 {
  require 1 <= lowest <= 4

  // F(i + n) = F(n - 1) F(i) + F(n) F(i + 1), so one table serves for a byte in any place.
  var total: u64 = 0
  for byte in 0..8 {
    if byte is 3 | 5 and digits >> (8 * byte) == 0 { break }
    (from_0, from_1) = byte_values[u8.wrap(digits >> (8 * byte))]
    n = lowest + 8 * byte
    total += fibonacci[n - 1] * from_0 + fibonacci[n] * from_1
  }

  total
}

pub fn value(digits: u64) -> u64 { weigh(digits, 2) }

// The digits of each number that has at most 18 of them.
const short_digits: List<u32> = list_short_digits()

fn list_short_digits() -> List<u32> {
  var numbers: List<u32> = [0]
  for place in 0..18 {
    for rest in 0..Int(fibonacci[place + 1]) { numbers.push(numbers[rest] | (u32(1) << place)) }
  }

  numbers
}

// Returns the high and low words of a number's digits. The largest u64 has 92 of them.
pub inline fn digits_of(number: u64) -> (u64, u64) {
  if number >= fibonacci[38] { return long_digits_of(number) }
  (0, last_36_digits(number))
}

fn long_digits_of(number: u64) -> (u64, u64) {
  var left = number, high: u64 = 0

  // take_digits would overflow on the largest numbers.
  if left >= fibonacci[84] {
    for place in reverse 82..92 {
      fits = left >= fibonacci[place + 2]
      left -= if fits { fibonacci[place + 2] } else { 0 }
      high |= u64(fits) << (place - 64)
    }
  }

  if left >= fibonacci[66] { high |= take_digits(edit left, 64) }
  upper = take_digits(edit left, 50)
  middle = take_digits(edit left, 36)
  (high, (upper << 50) | (middle << 36) | last_36_digits(left))
}

inline fn last_36_digits(number: u64) -> u64 {
  var left = number
  upper = take_digits(edit left, 18)
  (upper << 18) | u64(short_digits[left])
}

// Returns the digits from an even `place` up, of which there may be 18, and takes their worth from
// `left`.
inline fn take_digits(edit left: u64, place: Int) -> u64 {
  require 18 <= place <= 64

  // Moving digits up multiplies their value by phi^place, which is nearly this Lucas number, give
  // or take less than a third of that. So the guess is their value, or one more.
  lucas = fibonacci[place - 1] + fibonacci[place + 1]
  guess = (left + lucas / 3) / lucas
  guess_lowered = ((guess + 1) * inverse_phi) >> 32
  worth = fibonacci[place + 1] * guess + fibonacci[place] * guess_lowered

  // Whether it's too high can't be predicted, so there's no branch.
  is_high = u64(worth > left)
  digits = u64(short_digits[guess - is_high])
  last_step = fibonacci[place + 2] - fibonacci[place] * (digits & 1)
  left = left + (last_step & (0 -% is_high)) - worth
  digits
}

// 2^32 / phi. Digits that are worth n are worth (n + 1) / phi, rounded down, one place lower.
const inverse_phi: u64 = 0x9e37_79b9

// Returns the number that has these high and low words, or none if it doesn't fit.
pub fn wide_value(high: u64, low: u64) -> u64? {
  // This is the identity that weigh uses, for n = 65.
  raised = i128(fibonacci[64]) * weigh(high, 1) + i128(fibonacci[65]) * value(high)
  u64.of(raised + value(low))
}

// Whether the lowest one has an even number of zeros below it. That's false for zero.
pub inline fn ends_evenly(digits: u64) -> Bool {
  claim result == golden.ends_evenly(digits)

  proof if digits > 0 { golden.ending_of_word(digits) }
  digits & (0 -% digits) & even_places != 0
}

pub const even_places: u64 = 0x5555_5555_5555_5555

// Does what Number.mul_phi does, for digits that have room to move up.
pub inline fn times_phi(digits: u64) -> u64 {
  proved require digits < 1 << 62
  claim result == golden.multiple(digits, 1)

  proof if digits > 0 { golden.ending_of_word(digits << 1) }

  // Taking one from the raised digits turns their end from 1000 to 0101, which flips these bits.
  lowest_one = digits & (0 -% digits)
  flips = (lowest_one << 1) | (even_places & (digits ^ (digits -% 1)))
  (digits << 1) ^ (flips & (0 -% u64(ends_evenly(digits))))
}
