// Ties the pass down by words to the argument in proofs/passes.stet.
part of by_words

// The parts of the two numbers that are above some word.
spec data Above { first: Int, second: Int }

spec fn above(first: [u64], second: [u64], flip: u64, index: Int) -> Above {
  Above {
    first: words.string_from(first, index),
    second: words.string_from(addend(second, flip, first.size), index),
  }
}

// The words from `index` up have been added. The finished digits leave four places free below them.
spec fn Above.is_added(self, total: [u64], index: Int, pending: Pending) -> Bool {
  words.word_at(total, index) % 16 == 0
    and passes.is_partial_sum(
      @first,
      @second,
      words.string_from(total, index) / 16,
      window.held(pending),
    )
}

spec fn Above.with_words(self, first: u64, second: u64) -> Above {
  Above { first: (@first << 64) + first, second: (@second << 64) + second }
}

// What add_word knows when `bytes` bytes are left. `top` is the total's string above this word.
spec fn Above.has_bytes_left(
  self,
  first: u64,
  second: u64,
  top: Int,
  digits: u64,
  pending: Pending,
  bytes: Int,
) -> Bool {
  require 0 <= bytes <= 7

  @first >= 0
    and @second >= 0
    and top >= 0
    and passes.is_partial_sum(
      strings.joined(@first, first >> (8 * bytes), 64 - 8 * bytes),
      strings.joined(@second, second >> (8 * bytes), 64 - 8 * bytes),
      strings.joined(top, digits & ((u64(1) << (60 - 8 * bytes)) - 1), 60 - 8 * bytes),
      window.held(pending),
    )
}

proof fn top_byte_is_added(
  done: Above,
  first: u64,
  second: u64,
  before: [u64],
  total: [u64],
  index: Int,
  pending: Pending,
) {
  require 0 <= index < before.size, total.size == before.size, strings.is_spaced(first)
  require done.is_added(before, index, pending)

  spec step = window.step(pending, u8(first >> 56), u8(second >> 56))

  require total[index] == before[index] | (u64(step.digits) >> 4)
  require every i in index + 1..total.size { total[i] == before[i] }

  claim done.has_bytes_left(
    first,
    second,
    words.string_from(total, index),
    step.digits,
    step.pending,
    7,
  )
  claim step.digits < 512

  finished = words.string_from(before, index) / 16
  strings.spacing_of_part(first, 56)
  window.step_is_right(
    done.first,
    done.second,
    finished,
    pending,
    u8(first >> 56),
    u8(second >> 56),
  )
  passes.spill_is_added(before[index], u64(step.digits) >> 4)
}

proof fn next_byte_is_added(
  done: Above,
  first: u64,
  second: u64,
  top: Int,
  digits: u64,
  pending: Pending,
  byte: Int,
) {
  require 0 <= byte < 7, strings.is_spaced(first)
  require done.has_bytes_left(first, second, top, digits, pending, byte + 1)

  spec (x, y) = (u8.wrap(first >> (8 * byte)), u8.wrap(second >> (8 * byte)))
  spec step = window.step(pending, x, y)
  claim done.has_bytes_left(
    first,
    second,
    top,
    (digits <<% 8) | u64(step.digits),
    step.pending,
    byte,
  )

  (bits, places) = (8 * byte + 8, 52 - 8 * byte)
  kept = digits & ((u64(1) << places) - 1)
  strings.spacing_of_part(first, 8 * byte)
  window.step_is_right(
    strings.joined(done.first, first >> bits, 64 - bits),
    strings.joined(done.second, second >> bits, 64 - bits),
    strings.joined(top, kept, places),
    pending,
    x,
    y,
  )
  strings.byte_is_appended(first, 8 * byte)
  strings.byte_is_appended(second, 8 * byte)
  kept_digits_grow(digits, step.digits, places)

  // Each number gains its next byte.
  byte_is_joined(done.first, first >> bits, 64 - bits, x)
  byte_is_joined(done.second, second >> bits, 64 - bits, y)
}

proof fn kept_digits_grow(digits: u64, next: u64, places: Int) {
  require 1 <= places <= 52, next < 512

  spec kept = digits & ((u64(1) << places) - 1)

  require next < 256 or kept % 2 == 0

  claim ((digits <<% 8) | next) & ((u64(1) << (places + 8)) - 1) == 256 * kept + next by bits
}

proof fn byte_is_joined(high: Int, low: Int, places: Int, byte: Int) {
  require places >= 0
  claim strings.joined(high, 256 * low + byte, places + 8)
    == 256 * strings.joined(high, low, places) + byte
}

proof fn words_are_finished(
  done: Above,
  before: [u64],
  total: [u64],
  pending: Pending,
  extra: Int,
) {
  require 0 <= extra <= 3,
    before.size > 0,
    total.size == before.size,
    done.is_added(before, 0, pending)
  require total[0] == before[0] | window.finish(pending, extra)
  require every i in 1..total.size { total[i] == before[i] }
  claim passes.is_ready(
    words.string(total),
    strings.value(done.first) + strings.value(done.second) + extra,
  )
  claim window.finish(pending, extra) < 32

  window.finish_is_right(done.first, done.second, words.string(before) / 16, pending, extra)
  passes.spill_is_added(before[0], window.finish(pending, extra))
}
