// The route through a sum of a word or two, which adds a byte at a time by window.stet's tables.
// carry.stet describes the two passes.
import ../proofs/passes
import ../proofs/strings
import ../proofs/totals { addend, is_total }
import ./ascent
import ./window { Pending }
import ./words

part proofs/by_words

must only panic explicitly

// Does what carry.add does, into a total whose top word is zero.
pub inline fn add(edit total: [u64], first: [u64], second: [u64], flip: u64, extra: Int) {
  require total.size == first.size + 1, 0 <= extra <= 3
  proved require second.size <= first.size, total[first.size] == 0
  proved require strings.is_spaced(words.string(first))
  claim is_total(total, first, second, flip, extra)
  claim window.step.calls.size <= 8 * first.size, ascent.carry_through.calls.size <= total.size
  claim never panics

  pass_down(edit total, first, second, flip, extra)
  proof passes.is_settled(words.string(total), strings.value(words.string(total)))
  ascent.carry_up(edit total)
}

inline fn pass_down(edit total: [u64], first: [u64], second: [u64], flip: u64, extra: Int) {
  spec added = words.string(addend(second, flip, first.size))
  require total.size == first.size + 1, 0 <= extra <= 3
  proved require total[first.size] == 0, strings.is_spaced(words.string(first))
  claim passes.is_ready(words.string(total), words.value(first) + strings.value(added) + extra)
  claim total[first.size] < 32
  claim window.step.calls.size <= 8 * first.size
  claim never panics

  proof words.each_word_is_spaced(first)
  var pending: Pending = 0
  for i in reverse 0..first.size {
    invariant above(first, second, flip, i).is_added(total, i, pending)
    invariant total[first.size] < if i == first.size { 1 } else { 32 }

    spec done = above(first, second, flip, i + 1)
    add_word(edit total, i, edit pending, first[i], words.at(second, i) ^ flip, proof_only(done))
  }

  spec before = total
  total[0] |= window.finish(pending, extra)
  proof words_are_finished(above(first, second, flip, 0), before, total, pending, extra)
}

// Finished digits are four places behind the ones that are being added. So this completes
// total[index + 1], and leaves the end of total[index] to the next call.
inline fn add_word(
  edit total: [u64],
  index: Size,
  edit pending: Pending,
  first: u64,
  second: u64,
  done: ProofOnly<Above>,
) {
  require index + 1 < total.size
  proved require strings.is_spaced(first), done.is_added(total, index + 1, pending)
  claim done.with_words(first, second).is_added(total, index, pending)
  claim every i in index + 2..total.size { total[i] == (old total)[i] }
  claim (old total)[index + 1] != 0 or total[index + 1] < 32
  claim window.step.calls.size <= 8
  claim never panics

  var step = window.step(pending, u8(first >> 56), u8(second >> 56))
  total[index + 1] |= u64(step.digits) >> 4
  proof top_byte_is_added(done, first, second, old total, total, index + 1, pending)
  spec before = total
  spec top = words.string_from(total, index + 1)

  var digits = u64(step.digits)
  for byte in reverse 0..7 {
    invariant done.has_bytes_left(first, second, top, digits, step.pending, byte)

    proof next_byte_is_added(done, first, second, top, digits, step.pending, byte)
    step = window.step(step.pending, u8.wrap(first >> (8 * byte)), u8.wrap(second >> (8 * byte)))
    digits = (digits <<% 8) | u64(step.digits)
  }

  total[index] = digits <<% 4
  pending = step.pending
  proof words.same_words_from(before, total, index + 1)
}
