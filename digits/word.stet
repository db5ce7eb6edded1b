// One machine word of Fibonacci digits. Bit i stands for F(i + 2), so from the lowest up the bits
// are worth 1, 2, 3, 5, 8 and so on.
import ../proofs/golden
import ../proofs/strings

part proofs/word

// F(0) to F(93), which are all the Fibonacci numbers that fit in a u64.
pub const fibonacci: [u64; 94] = fibonacci_numbers()

fn fibonacci_numbers() -> [u64; 94] {
  var numbers = [u64(0); 94]
  numbers[1] = 1
  for i in 2..94 { numbers[i] = numbers[i - 1] + numbers[i - 2] }
  numbers
}

// What a byte is worth if its lowest digit stands for F(0), and if it stands for F(1).
const byte_values: List<(u8, u8)> =
  List.filled_by(256, byte => (weigh_byte(byte, 0), weigh_byte(byte, 1)))

pub fn weigh_byte(byte: Int, lowest: Int) -> u8 {
  var total: u64 = 0
  for i in 0..8 {
    if (byte >> i) & 1 == 1 { total += fibonacci[lowest + i] }
  }

  u8(total)
}

// Returns what the digits are worth if the lowest of them stands for F(lowest).
pub inline fn weigh(digits: u64, lowest: Int) -> u64 {
  require lowest is 1 | 2
  claim result == if lowest == 1 { strings.worth(digits).lowered } else { strings.value(digits) }
  claim never panics

  // F(i + n) = F(n - 1) F(i) + F(n) F(i + 1), so one table serves for a byte in any place.
  var total: u64 = 0
  for byte in 0..8 {
    invariant total == weight_of_bytes(digits, byte, lowest), total <= byte << 50

    proof byte_is_weighed(digits, byte, lowest)
    if byte is 3 | 5 and digits >> (8 * byte) == 0 { break }
    (from_0, from_1) = byte_values[u8.wrap(digits >> (8 * byte))]
    n = lowest + 8 * byte
    total += fibonacci[n - 1] * from_0 + fibonacci[n] * from_1
  }

  total
}

pub fn value(digits: u64) -> u64 { weigh(digits, 2) }

// The digits of each number that has at most 18 of them.
const short_digits: List<u32> = list_short_digits()

fn list_short_digits() -> List<u32> {
  var numbers: List<u32> = [0]
  for place in 0..18 {
    for rest in 0..Int(fibonacci[place + 1]) { numbers.push(numbers[rest] | (u32(1) << place)) }
  }

  numbers
}

// Returns the high and low words of a number's digits. The largest u64 has 92 of them.
pub inline fn digits_of(number: u64) -> (u64, u64) {
  claim strings.is_number(strings.joined(result.0, result.1, 64), number)
  claim never panics

  if number >= fibonacci[38] { return long_digits_of(number) }
  (0, last_36_digits(number))
}

fn long_digits_of(number: u64) -> (u64, u64) {
  claim strings.is_number(strings.joined(result.0, result.1, 64), number)
  claim never panics

  var left = number, high: u64 = 0

  // take_digits would overflow on the largest numbers.
  if left >= fibonacci[84] {
    prove is_chosen(number, 0, 92, number)
    for place in reverse 82..92 {
      invariant has_top_digits(number, high, left, place)

      proof one_is_chosen(number, high, left, place)
      fits = left >= fibonacci[place + 2]
      left -= if fits { fibonacci[place + 2] } else { 0 }
      high |= u64(fits) << (place - 64)
    }
  }

  proof if number < fibonacci[84] { none_are_chosen(number, 82) }
  spec (top, below_82) = (high, left)
  proof rest_fits(number, top >> 18, 82, left)
  next = if left >= fibonacci[66] { take_digits(edit left, 64) } else { 0 }
  high |= next
  proof more_are_chosen(number, top >> 18, below_82, next, 18, 64, left)
  prove is_chosen(number, high, 64, left) by {
    prove top | next == ((top >> 18) << 18) + next by bits
  }

  spec below_64 = left
  upper = take_digits(edit left, 50)
  spec below_50 = left
  middle = take_digits(edit left, 36)
  last = last_36_digits(left)
  proof chunks_are_joined(number, high, upper, middle, last, below_64, below_50, left)
  (high, (upper << 50) | (middle << 36) | last)
}

inline fn last_36_digits(number: u64) -> u64 {
  proved require number < fibonacci[38]
  claim is_chosen(number, result, 0, 0), strings.is_number(result, number)
  claim never panics

  var left = number
  upper = take_digits(edit left, 18)
  proof last_chunk_is_joined(number, upper, left)
  (upper << 18) | u64(short_digits[left])
}

// Returns the digits from an even `place` up, of which there may be 18, and takes their worth from
// `left`.
inline fn take_digits(edit left: u64, place: Int) -> u64 {
  require 18 <= place <= 64
  proved require place is 18 | 36 | 50 | 64, left < fibonacci[place + 20]
  claim is_chosen(old left, result, place, left), left < fibonacci[place + 2], result < 1 << 18
  claim never panics

  proof guess_is_close(left, place)

  // Moving digits up multiplies their value by phi^place, which is nearly this Lucas number, give
  // or take less than a third of that. So the guess is their value, or one more.
  lucas = fibonacci[place - 1] + fibonacci[place + 1]
  guess = (left + lucas / 3) / lucas
  guess_lowered = ((guess + 1) * inverse_phi) >> 32
  worth = fibonacci[place + 1] * guess + fibonacci[place] * guess_lowered

  // Whether it's too high can't be predicted, so there's no branch.
  is_high = u64(worth > left)
  proof {
    chunk_is_chosen(left, place, guess - is_high)
    short_digits_are_right(guess - is_high)
  }

  digits = u64(short_digits[guess - is_high])
  last_step = fibonacci[place + 2] - fibonacci[place] * (digits & 1)
  left = left + (last_step & (0 -% is_high)) - worth
  digits
}

// 2^32 / phi. Digits that are worth n are worth (n + 1) / phi, rounded down, one place lower.
const inverse_phi: u64 = 0x9e37_79b9

// Returns the number that has these high and low words, or none if it doesn't fit.
pub fn wide_value(high: u64, low: u64) -> u64? {
  spec total = strings.value(strings.joined(high, low, 64))
  claim if result is some(small) { small == total } else { total > u64.max_value() }
  claim never panics

  proof strings.worth_of_joined(high, low, 64)

  // This is the identity that weigh uses, for n = 65.
  raised = i128(fibonacci[64]) * weigh(high, 1) + i128(fibonacci[65]) * value(high)
  u64.of(raised + value(low))
}

// Does what Number.ends_evenly does, for one word. It takes no branch, for the short routes' speed.
pub inline fn ends_evenly(digits: u64) -> Bool {
  claim result == golden.ends_evenly(digits)

  proof if digits > 0 { golden.ending_of_word(digits) }
  digits & (0 -% digits) & even_places != 0
}

pub const even_places: u64 = 0x5555_5555_5555_5555
