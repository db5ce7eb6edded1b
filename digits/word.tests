// Takes each Fibonacci number that fits, one at a time.
fn plain_digits_of(number: u64) -> (u64, u64) {
  var left = number, words = [u64(0); 2]
  for place in reverse 0..92 {
    if left >= fibonacci[place + 2] {
      left -= fibonacci[place + 2]
      words[place / 64] |= u64(1) << (place % 64)
    }
  }

  (words[1], words[0])
}

test "a number's digits are the greedy ones" (number: u64, shift: u8) {
  expect digits_of(number >> (shift % 64)) == plain_digits_of(number >> (shift % 64))
}

// A guess only grows with the number, so it's right in a stretch if it's right at both ends.
test "the digits are the greedy ones on both sides of each change in a chunk of them" {
  place = each(18, 36, 50, 64)
  for chunk in short_digits[1..] {
    var start: u64 = 0
    for i in 0..18 { start += u64((chunk >> i) & 1) * fibonacci[place + i + 2] }
    for number in [start - 1, start] { expect digits_of(number) == plain_digits_of(number) }
  }
}
