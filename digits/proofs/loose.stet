// Why the planes add up to the digits, and the digits to the terms.
part of loose

// What the digits are worth if the lowest `bit` bits of each are dropped.
spec fn worth_from(digits: [Digit], bit: Int) -> Int {
  require bit >= 0

  digits.sum(digit => (digit.count >> bit) * strings.nth_fibonacci(digit.place + 2))
}

spec fn worth(digits: [Digit]) -> Int {
  digits.sum(digit => digit.count * strings.nth_fibonacci(digit.place + 2))
}

spec fn worth_of_plane(digits: [Digit], bit: Int) -> Int {
  require bit >= 0

  digits.sum(digit => if (digit.count >> bit) & 1 == 1 {
    strings.nth_fibonacci(digit.place + 2)
  } else {
    0
  })
}

// The digits are positive, and each is in a higher place than those before it.
spec fn is_gathered(digits: [Digit]) -> Bool {
  (every digit in digits { digit.place >= 0 and digit.count > 0 }) and every j in 0..digits.size {
    every i in 0..j { digits[i].place < digits[j].place }
  }
}

proof fn term_is_placed(term: Term) {
  claim term.count * terms.fibonacci(term.index)
    == count_in_place(term) * strings.nth_fibonacci(place_of(term) + 2)
}

proof fn plane_is_next(digits: [Digit], bit: Int) {
  require 0 <= bit < 127
  decreases digits.size
  claim worth_from(digits, bit) == 2 * worth_from(digits, bit + 1) + worth_of_plane(digits, bit)

  if digits.last() is some(digit) {
    plane_is_next(digits[..digits.size - 1], bit)
    prove digit.count >> bit == 2 * (digit.count >> (bit + 1)) + ((digit.count >> bit) & 1)
  }
}

// The same for the lowest `size` digits of a text.
pub spec fn text_from(text: [u8], bit: Int, size: Int) -> Int {
  require bit >= 0

  range_list(0, size)
    .sum(place => (digit_at(text, place) >> bit) * strings.nth_fibonacci(place + 2))
}

proof fn text_plane_is_next(text: [u8], plane: [u64], bit: Int, size: Int) {
  require 0 <= bit < 4, size >= 0
  require every place in 0..size {
    words.has_digit(plane, place) == ((digit_at(text, place) >> bit) % 2 == 1)
  }

  require is_digits(text)
  decreases size
  claim text_from(text, bit, size)
    == 2 * text_from(text, bit + 1, size) + words.value_below(plane, size)

  if size > 0 { text_plane_is_next(text, plane, bit, size - 1) }
}
