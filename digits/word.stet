// One machine word of Fibonacci digits. Bit i stands for F(i + 2), so from the lowest up the bits
// are worth 1, 2, 3, 5, 8 and so on.

// F(0) to F(93), which are all the Fibonacci numbers that fit in a u64.
pub const fibonacci: [u64; 94] = fibonacci_numbers()

fn fibonacci_numbers() -> [u64; 94] {
  var numbers = [u64(0); 94]
  numbers[1] = 1
  for i in 2..94 { numbers[i] = numbers[i - 1] + numbers[i - 2] }
  numbers
}

// What a byte is worth if its lowest digit stands for F(0), and if it stands for F(1).
const byte_values: List<(u8, u8)> =
  List.filled_by(256, byte => (weigh_byte(byte, 0), weigh_byte(byte, 1)))

fn weigh_byte(byte: Int, lowest: Int) -> u8 {
  var total: u64 = 0
  for i in 0..8 {
    if (byte >> i) & 1 == 1 { total += fibonacci[lowest + i] }
  }

  u8(total)
}

// Returns what the digits are worth if the lowest of them stands for F(lowest).
pub inline fn weigh(digits: u64, lowest: Int) -> u64 {
  require 1 <= lowest <= 4

  // F(i + n) = F(n - 1) F(i) + F(n) F(i + 1), so one table serves for a byte in any place.
  var total: u64 = 0
  for byte in 0..8 {
    (from_0, from_1) = byte_values[u8.wrap(digits >> (8 * byte))]
    n = lowest + 8 * byte
    total += fibonacci[n - 1] * from_0 + fibonacci[n] * from_1
  }

  total
}

pub fn value(digits: u64) -> u64 { weigh(digits, 2) }

// Returns the high and low words of a number's digits. The largest u64 has 92 of them.
pub fn digits_of(number: u64) -> (u64, u64) {
  var left = number

  // A digit holds more than two thirds of a bit.
  places = min(number.bit_width() * 3 / 2, 92)
  high = take_greedily(edit left, 64, places)
  (high, take_greedily(edit left, 0, min(places, 64)))
}

// Takes each Fibonacci number that fits from what's left, and returns the digits at places
// from..to.
inline fn take_greedily(edit left: u64, from: Int, to: Int) -> u64 {
  require 0 <= from, to <= 92

  var digits: u64 = 0
  for place in reverse from..to {
    // Whether it fits can't be predicted, so there's no branch. If it doesn't, rest wraps.
    rest = left -% fibonacci[place + 2]
    digits = (digits <<% 1) | u64(rest < left)
    left = min(left, rest)
  }

  digits
}

// Returns the number that has these high and low words, or none if it doesn't fit.
pub fn wide_value(high: u64, low: u64) -> u64? {
  // This is the identity that weigh uses, for n = 65.
  raised = i128(fibonacci[64]) * weigh(high, 1) + i128(fibonacci[65]) * value(high)
  u64.of(raised + value(low))
}
