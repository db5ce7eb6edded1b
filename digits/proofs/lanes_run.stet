// What the pass down makes of two whole lists, and why that's their sum. Bytes are counted from the
// lowest, and the lists are taken to have zeros above them.
part of lanes

spec fn byte_at(list: [u64], index: Int) -> u8 {
  u8.wrap(words.word_at(list, index / 8) >> (8 * index.floor_mod(8)))
}

spec fn lane_at(first: [u64], second: [u64], index: Int) -> Lane {
  Lane { first: byte_at(first, index), second: byte_at(second, index) }
}

// The state once this byte and all those above it have been added.
pub spec fn state_at(first: [u64], second: [u64], index: Int) -> u8 {
  decreases 8 * first.size - index

  if index >= 8 * first.size { return 0 }
  lane_at(first, second, index).after(state_at(first, second, index + 1), 4) & 63
}

spec fn finished_byte(first: [u64], second: [u64], index: Int) -> u8 {
  lane_at(first, second, index).finished(state_at(first, second, index + 1), 4)
}

pub spec fn finished_word(first: [u64], second: [u64], index: Int) -> u64 {
  opaque
  word_of(
    finished_byte(first, second, 8 * index),
    finished_byte(first, second, 8 * index + 1),
    finished_byte(first, second, 8 * index + 2),
    finished_byte(first, second, 8 * index + 3),
    finished_byte(first, second, 8 * index + 4),
    finished_byte(first, second, 8 * index + 5),
    finished_byte(first, second, 8 * index + 6),
    finished_byte(first, second, 8 * index + 7),
  )
}

spec fn word_of(a: u8, b: u8, c: u8, d: u8, e: u8, f: u8, g: u8, h: u8) -> u64 {
  u64(a)
    | (u64(b) << 8)
    | (u64(c) << 16)
    | (u64(d) << 24)
    | (u64(e) << 32)
    | (u64(f) << 40)
    | (u64(g) << 48)
    | (u64(h) << 56)
}

proof fn word_is_its_bytes(word: u64) {
  claim word == word_of(
    u8.wrap(word),
    u8.wrap(word >> 8),
    u8.wrap(word >> 16),
    u8.wrap(word >> 24),
    u8.wrap(word >> 32),
    u8.wrap(word >> 40),
    u8.wrap(word >> 48),
    u8.wrap(word >> 56),
  ) by bits
}

proof fn zeros_change_nothing(first: [u64], second: [u64], index: Int) {
  require first.size == second.size, index >= 0
  claim state_at(first, second, index)
    == lane_at(first, second, index).after(state_at(first, second, index + 1), 4) & 63
  claim index < 8 * first.size or finished_byte(first, second, index) == 0

  zeros = Lane { first: 0, second: 0 }
  prove zeros.after(0, 4) == 0 and zeros.finished(0, 4) == 0
}

pub spec fn is_block_of(list: [u64], start: Int, eight: Block) -> Bool {
  every k in 0..8 { eight[k] == words.word_at(list, start + k) }
}

proof fn lanes_follow_lists(
  first: [u64],
  second: [u64],
  start: Int,
  a: Block,
  b: Block,
  count: Int,
) {
  require first.size == second.size, start >= 0, 0 <= count <= 64
  require is_block_of(first, start, a), is_block_of(second, start, b)
  decreases count
  claim start_of(state_at(first, second, 8 * start + 64), a, b, count)
    == state_at(first, second, 8 * start + 64 - count)
  claim count == 64 or lane(a, b, count) == lane_at(first, second, 8 * start + 63 - count)

  if count > 0 {
    lanes_follow_lists(first, second, start, a, b, count - 1)
    zeros_change_nothing(first, second, 8 * start + 64 - count)
  }
}

// One call of Descent.add does its block's share of the pass.
pub proof fn block_is_added(
  first: [u64],
  second: [u64],
  start: Int,
  a: Block,
  b: Block,
  finished: Block,
  end: u8,
) {
  require first.size == second.size, start >= 0
  require is_block_of(first, start, a), is_block_of(second, start, b)
  require is_run(state_at(first, second, 8 * start + 64), a, b, finished, end)
  claim end == state_at(first, second, 8 * start)
  claim every k in 0..8 { finished[k] == finished_word(first, second, start + k) } by {
    word_is_added(first, second, start, finished, k)
  }

  lanes_follow_lists(first, second, start, a, b, 64)
  prove every n in 0..64 {
    block.byte(finished, n) == finished_byte(first, second, 8 * start + n)
  } by {
    lanes_follow_lists(first, second, start, a, b, 63 - n)
  }
}

proof fn word_is_added(first: [u64], second: [u64], start: Int, finished: Block, k: Int) {
  require 0 <= k < 8
  require every n in 0..64 {
    block.byte(finished, n) == finished_byte(first, second, 8 * start + n)
  }

  claim finished[k] == finished_word(first, second, start + k)

  word_is_its_bytes(finished[k])
  prove every n in 0..8 {
    u8.wrap(finished[k] >> (8 * n)) == finished_byte(first, second, 8 * (start + k) + n)
  }
}

// The digits that finished ones stand for, where an aligned 11 is 100.
pub spec fn decoded(finished: u64) -> Int {
  finished + (finished & (finished >> 1) & 0x5555_5555_5555_5555)
}

pub spec fn pending_in(state: u8) -> Pending { pendings[state & 63] }

spec fn is_partial_sum(a: Int, b: Int, finished: Int, state: u8) -> Bool {
  place(state) < 16 and passes.is_partial_sum(a, b, finished, window.held(pending_in(state)))
}

spec fn is_right_entry(state: u8, x: u8, y: u8) -> Bool {
  require x < 3, y < 4

  next = next_state(state, pair_values[x | (y << 2)])
  added = strings.worth(x).plus(strings.worth(y))
  (held, next_held) = (window.held(pending_in(state)), window.held(pending_in(next)))
  place(next) < 16 and passes.is_step(held, added, decoded(next >> 6), 2, next_held)
}

proof fn pair_is_added(a: Int, b: Int, finished: Int, state: u8, x: u8, y: u8) {
  require is_partial_sum(a, b, finished, state), x < 3, y < 4

  spec next = next_state(state, pair_values[x | (y << 2)])
  claim is_partial_sum(4 * a + x, 4 * b + y, 4 * finished + decoded(next >> 6), next)
  claim next >> 6 < 0b11 or finished % 2 == 0

  prove every n in 0..64 {
    places[n] == 16 or every i in 0..3 {
      every j in 0..4 { is_right_entry(u8(n), u8(i), u8(j)) }
    }
  }

  prove is_right_entry(state & 63, x, y)
  (held, next_held) = (window.held(pending_in(state)), window.held(pending_in(next)))
  passes.step_is_right(a, b, finished, held, x, y, decoded(next >> 6), 2, next_held)
}

proof fn pairs_are_added(a: Int, b: Int, finished: Int, state: u8, added: Lane, count: Int) {
  require is_partial_sum(a, b, finished, state), added.is_valid(), 0 <= count <= 4
  decreases count

  spec (left, digits) = (8 - 2 * count, added.finished(state, count))
  claim is_partial_sum(
    joined(a, Int(added.first) >> left, 2 * count),
    joined(b, Int(added.second) >> left, 2 * count),
    joined(finished, decoded(u64(digits) >> left), 2 * count),
    added.after(state, count),
  )
  claim u64(digits) % (1 << left) == 0, digits < 0xc0 or finished % 2 == 0

  if count > 0 {
    pairs_are_added(a, b, finished, state, added, count - 1)
    (x, y) = ((added.first >> left) & 3, (added.second >> left) & 3)
    before = added.finished(state, count - 1)
    pair_is_added(
      joined(a, Int(added.first) >> (left + 2), 2 * count - 2),
      joined(b, Int(added.second) >> (left + 2), 2 * count - 2),
      joined(finished, decoded(u64(before) >> (left + 2)), 2 * count - 2),
      added.after(state, count - 1),
      x,
      y,
    )
    pair_is_decoded(before, added.after(state, count), count)
  }
}

proof fn pair_is_decoded(before: u8, state: u8, count: Int) {
  require 1 <= count <= 4, u64(before) % (1 << (10 - 2 * count)) == 0

  spec (left, digits) = (8 - 2 * count, before | ((state & 0xc0) >> (2 * count - 2)))
  claim decoded(u64(digits) >> left)
    == 4 * decoded(u64(before) >> (left + 2)) + decoded(state >> 6) by bits
  claim u64(digits) % (1 << left) == 0 by bits
  claim digits >> 6 == if count == 1 { state >> 6 } else { before >> 6 } by bits
}

spec fn bytes_from(list: [u64], index: Int) -> Int {
  decreases 8 * list.size - index

  if index >= 8 * list.size { 0 } else { 256 * bytes_from(list, index + 1) + byte_at(list, index) }
}

proof fn bytes_make_words(list: [u64], index: Int) {
  require index >= 0
  decreases list.size - index
  claim bytes_from(list, 8 * index) == words.string_from(list, index)

  if index < list.size {
    bytes_make_words(list, index + 1)
    prove every n in 0..8 {
      byte_at(list, 8 * index + n) == u8.wrap(list[index] >> (8 * n))
    }
  }
}

// The digits that the pass has finished, once this byte and all those above it have been added.
pub spec fn finished_from(first: [u64], second: [u64], index: Int) -> Int {
  decreases 8 * first.size - index
  claim result >= 0

  if index >= 8 * first.size { return 0 }
  256 * finished_from(first, second, index + 1) + decoded(finished_byte(first, second, index))
}

pub spec fn can_add(first: [u64], second: [u64]) -> Bool {
  first.size == second.size and every word in first { has_no_aligned_11(word) }
}

proof fn bytes_are_added(first: [u64], second: [u64], index: Int) {
  require can_add(first, second), index >= 0
  decreases 8 * first.size - index
  claim is_partial_sum(
    bytes_from(first, index),
    bytes_from(second, index),
    finished_from(first, second, index),
    state_at(first, second, index),
  )
  claim finished_byte(first, second, index) < 0xc0
    or finished_from(first, second, index + 1) % 2 == 0

  if index < 8 * first.size {
    bytes_are_added(first, second, index + 1)
    byte_has_no_11(first[index / 8], index % 8)
    pairs_are_added(
      bytes_from(first, index + 1),
      bytes_from(second, index + 1),
      finished_from(first, second, index + 1),
      state_at(first, second, index + 1),
      lane_at(first, second, index),
      4,
    )
  }
}

pub proof fn lists_are_added(first: [u64], second: [u64]) {
  require can_add(first, second)

  spec held = window.held(pending_in(state_at(first, second, 0)))
  claim passes.is_partial_sum(
    words.string(first),
    words.string(second),
    finished_from(first, second, 0),
    held,
  )

  bytes_are_added(first, second, 0)
  bytes_make_words(first, 0)
}

// A word's digits go below those of the words above it, where any carry up finds a free place.
pub proof fn word_is_finished(first: [u64], second: [u64], index: Int) {
  require can_add(first, second), index >= 0

  spec (word, above) =
    (finished_word(first, second, index), finished_from(first, second, 8 * index + 8))
  claim finished_from(first, second, 8 * index) == (above << 64) + decoded(word)
  claim word >> 62 < 0b11 or above % 2 == 0

  bytes_are_added(first, second, 8 * index + 7)
  prove every n in 0..8 {
    finished_from(first, second, 8 * index + n)
      == 256 * finished_from(first, second, 8 * index + n + 1)
        + decoded(finished_byte(first, second, 8 * index + n))
  } by {
    zeros_change_nothing(first, second, 8 * index + n)
  }

  bytes_are_decoded(
    finished_byte(first, second, 8 * index),
    finished_byte(first, second, 8 * index + 1),
    finished_byte(first, second, 8 * index + 2),
    finished_byte(first, second, 8 * index + 3),
    finished_byte(first, second, 8 * index + 4),
    finished_byte(first, second, 8 * index + 5),
    finished_byte(first, second, 8 * index + 6),
    finished_byte(first, second, 8 * index + 7),
  )
}

proof fn bytes_are_decoded(a: u8, b: u8, c: u8, d: u8, e: u8, f: u8, g: u8, h: u8) {
  claim word_of(a, b, c, d, e, f, g, h) >> 62 == h >> 6 by bits
  claim decoded(word_of(a, b, c, d, e, f, g, h))
    == decoded(a)
      + (decoded(b) << 8)
      + (decoded(c) << 16)
      + (decoded(d) << 24)
      + (decoded(e) << 32)
      + (decoded(f) << 40)
      + (decoded(g) << 48)
      + (decoded(h) << 56)
}
