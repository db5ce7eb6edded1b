// Checks each entry of the tables that a sum can reach. The prover works through the cases itself.
part of window

// The six digits of each Pending, or 0b111111 if it isn't one that can occur.
const held_digits: List<u8> = List.filled_by(932 + 1, pending => {
  (_, digits) = word.digits_of(u64(pending))
  if digits % 256 == 0 { u8(digits >> 8) } else { 0b11_1111 }
})

pub spec fn held(pending: Pending) -> Int { held_digits[pending] }

// The table only knows the value of two bytes in the window. But that leaves just one possibility
// for what they're worth one place lower, which is about 0.618 times as much.
spec fn is_near(value: Int, lowered: Int, bytes: Int) -> Bool {
  -138 * bytes <= 1000 * lowered - 618 * value <= 234 * bytes
}

spec fn is_right_entry(digits: Int, value: Int) -> Bool {
  require 0 <= digits < 42, 0 <= value < 370

  lowered = (618 * value + 468) / 1000
  if not is_near(value, lowered, 2) { return true }
  entry = steps[strings.value(256 * digits) + value]
  added = Worth { value: value - lowered, lowered: 2 * lowered - value }
  passes.is_step(digits, added, entry.digits, 8, held(entry.pending))
}

proof fn entries_are_right() {
  claim every digits in 0..42 { not passes.is_held(digits) or has_right_entries(digits) }
}

spec fn has_right_entries(digits: Int) -> Bool {
  require 0 <= digits < 42

  every value in 0..370 { is_right_entry(digits, value) }
}

proof fn byte_is_near(byte: u8) {
  spec raised = strings.worth(byte).up(2)
  claim byte_values[byte] == raised.value, is_near(raised.value, raised.lowered, 1)
  claim raised.value <= if strings.is_spaced(byte) { 141 } else { 228 }

  prove every n in 0..256 {
    worth = strings.worth(n).up(2)
    byte_values[n] == worth.value
      and is_near(worth.value, worth.lowered, 1)
      and worth.value <= if strings.is_spaced(n) { 141 } else { 228 }
  }
}

proof fn pending_has_its_digits(pending: Pending) {
  require passes.is_held(held(pending))
  claim pending == strings.value(256 * held(pending))

  prove every n in 0..933 {
    not passes.is_held(held_digits[n]) or n == strings.value(256 * held_digits[n])
  }
}

// A step adds a byte to each of the strings a and b.
pub proof fn step_is_right(a: Int, b: Int, finished: Int, pending: Pending, first: u8, second: u8) {
  require passes.is_partial_sum(a, b, finished, held(pending)), strings.is_spaced(first)

  spec next = step(pending, first, second)
  claim passes.is_partial_sum(
    256 * a + first,
    256 * b + second,
    256 * finished + next.digits,
    held(next.pending),
  )
  claim next.digits < 512, next.digits < 256 or finished % 2 == 0

  pending_has_its_digits(pending)
  byte_is_near(first)
  byte_is_near(second)
  entries_are_right()
  prove is_right_entry(held(pending), byte_values[first] + byte_values[second])
  passes.step_is_right(
    a,
    b,
    finished,
    held(pending),
    first,
    second,
    next.digits,
    8,
    held(next.pending),
  )
}

pub proof fn finish_is_right(a: Int, b: Int, finished: Int, pending: Pending, extra: Int) {
  require passes.is_partial_sum(a, b, finished, held(pending)), 0 <= extra <= 3
  claim passes.is_ready(
    16 * finished + finish(pending, extra),
    strings.value(a) + strings.value(b) + extra,
  )
  claim finish(pending, extra) < 32, finish(pending, extra) < 16 or finished % 2 == 0

  prove every n in 0..933 {
    not passes.is_held(held_digits[n])
      or every more in 0..4 { passes.is_last_step(held_digits[n], more, endings[n][more]) }
  }

  passes.last_step_is_right(a, b, finished, held(pending), extra, finish(pending, extra))
}

pub proof fn holding_is_right(a: Int) {
  require a >= 0, strings.is_spaced(a)
  claim a % 16 <= 0b1010 and passes.is_partial_sum(a, 0, a / 16, held(holding(u8(a % 16))))

  passes.start_is_right(a)
}
