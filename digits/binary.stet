// Converts long numbers between Fibonacci digits and binary, by splitting them in halves. That
// takes about as long as a few binary multiplications.
import big { Nat }
import ./carry
import ./word

// What some digits are worth where they stand, and what they'd be worth one place lower, with the
// last one standing for F(1). From these two, their value in any higher place can be worked out.
type Worth { value: Nat, lowered: Nat }

// The numbers that are needed to move digits up by n places.
type Shift {
  f_minus_2: Nat,  // F(n - 2)
  f_minus_1: Nat,
  f: Nat,
  f_plus_1: Nat,
  f_plus_2: Nat,
  lucas: Nat,  // F(n - 1) + F(n + 1), which is just above phi^n, since n is even
}

fn Shift.new(take f_minus_1: Nat, take f: Nat) -> Shift {
  f_minus_2 = minus(f, f_minus_1)
  f_plus_1 = f.add(f_minus_1)
  f_plus_2 = f_plus_1.add(f)
  lucas = f_plus_1.add(f_minus_1)
  Shift { f_minus_2, f_minus_1, f, f_plus_1, f_plus_2, lucas }
}

// F(2n - 1) = F(n - 1) L(n) - 1 for an even n, and F(2n) = F(n) L(n).
fn Shift.doubled(self) -> Shift {
  Shift(minus(@f_minus_1.mul(@lucas), Nat.from_u64(1)), @f.mul(@lucas))
}

// The new value is F(n + 1) value + F(n) lowered, and the new lowered is F(n) value + F(n - 1)
// lowered. Sharing a product makes that three multiplications and not four.
fn Shift.apply(self, worth: Worth) -> Worth {
  common = @f.mul(worth.value.add(worth.lowered))
  Worth {
    value: common.add(@f_minus_1.mul(worth.value)),
    lowered: minus(common, @f_minus_2.mul(worth.lowered)),
  }
}

// Two or more words are split so that the low part has 2^level of them, and the high part no more.
fn split_level(word_count: Size) -> Int {
  require word_count >= 2
  claim result >= 0 and 1 << result < word_count

  u64(word_count - 1).bit_width() - 1
}

// Returns the shifts by 1, 2, 4 and more words, as many as it takes to split this many words.
fn shifts_for(word_count: Int) -> List<Shift> {
  var shifts: List<Shift> = [
    Shift(Nat.from_u64(word.fibonacci[63]), Nat.from_u64(word.fibonacci[64])),
  ]
  for level in 1..u64(word_count - 1).bit_width() { shifts.push(shifts[level - 1].doubled()) }
  shifts
}

pub fn value_of(digits: [u64]) -> Nat {
  require digits.size > 0

  worth_of(digits, shifts_for(digits.size)).value
}

fn worth_of(digits: [u64], shifts: [Shift]) -> Worth {
  require digits.size > 0
  claim terminates

  if digits is [only] {
    return Worth {
      value: Nat.from_u64(word.value(only)),
      lowered: Nat.from_u64(word.weigh(only, 1)),
    }
  }

  level = split_level(digits.size)

  // allow(deep-input): each call is a level lower, and there are fewer than 64 levels.
  low = worth_of(digits[..1 << level], shifts)
  high = shifts[level].apply(worth_of(digits[1 << level..], shifts))
  Worth { value: high.value.add(low.value), lowered: high.lowered.add(low.lowered) }
}

// The result may have zeros at the top.
pub fn digits_of(value: Nat) -> List<u64> {
  // A bit takes 1 / log2(phi) = 1.4404 digits.
  max_digits = value.bit_length() + (value.bit_length() * 441).ceil_div(1000) + 1
  var digits = List.filled(max_digits.ceil_div(64), u64(0))
  _ = write(value, edit digits, shifts_for(digits.size))
  digits
}

// Writes a value's digits over zeros, which have to be enough. Returns what they're worth one place
// lower.
fn write(value: Nat, edit digits: [u64], shifts: [Shift]) -> Nat {
  require digits.size > 0
  claim terminates

  if digits.size == 1 {
    (0, only) =
      word.digits_of(value.to_u64() else panic("too few words")) else panic("too few words")
    digits[0] = only
    return Nat.from_u64(word.weigh(only, 1))
  }

  level = split_level(digits.size)
  half = 1 << level
  shift = shifts[level]

  // allow(deep-input): each call is a level lower, and there are fewer than 64 levels.
  if value.compare(shift.f_plus_2) < 0 { return write(value, edit digits[..half], shifts) }

  // Moving digits up multiplies their value by phi^n, give or take less than F(n). So this is the
  // value of the high digits, or one less.
  guess = (minus(value, shift.f).div_rem(shift.lucas) else panic("no Lucas number is 0")).quotient
  guess_lowered = write(guess, edit digits[half..], shifts)
  var high = shift.apply(Worth { value: guess, lowered: guess_lowered })
  var rest = minus(value, high.value)

  // Adding one to the high digits turns a last 0 into 1, or a last 01 into 10.
  ends_in_one = digits[half] & 1 == 1
  gain = if ends_in_one { shift.f_plus_1 } else { shift.f_plus_2 }
  if rest.checked_sub(gain) is some(less) {
    carry.increment(edit digits[half..])
    high.lowered = high.lowered.add(if ends_in_one { shift.f } else { shift.f_plus_1 })
    rest = less
  }

  high.lowered.add(write(rest, edit digits[..half], shifts))
}

fn minus(larger: Nat, smaller: Nat) -> Nat {
  larger.checked_sub(smaller) else panic("a part is larger than its whole")
}
