// The route through a long sum, which adds eight words at a time by lanes.stet's tables. carry.stet
// describes the two passes.
import ../proofs/passes
import ../proofs/strings
import ../proofs/totals { addend, is_total }
import ./ascent { Ascent, Rising, elevens_in, spill_from }
import ./block { Block }
import ./lanes { Descent }
import ./window
import ./words

part proofs/by_blocks

must only panic explicitly

// Does what carry.add does. The first number may have a 11, so long as it's not in an aligned pair.
pub simd fn add(edit total: [u64], first: [u64], second: [u64], flip: u64, extra: Int) {
  require total.size == first.size + 1, 0 <= extra <= 3
  proved require second.size <= first.size, every word in first { lanes.has_no_aligned_11(word) }
  claim is_total(total, first, second, flip, extra)
  claim 8 * Descent.add.calls.size <= first.size + 7, 8 * Ascent.settle.calls.size <= first.size + 8
  claim never panics

  // The top block is only partly there, so it's kept aside between the passes.
  var descent = Descent.new()
  top = add_top_block(edit descent, first, second, flip)
  add_whole_blocks(edit total, edit descent, first, second, flip)

  spec sum = addition(first, second, flip, extra)
  pass_up(edit total, top, window.finish(descent.pending(), extra), proof_only(sum))
  proof blocks_are_added(first, second, flip, extra, total)
}

// Begins the pass down, with the words that are above the first number's whole blocks. Returns
// their finished digits.
inline fn add_top_block(edit descent: Descent, first: [u64], second: [u64], flip: u64) -> Block {
  spec added = addend(second, flip, first.size)
  spec top_start = first.size / 8 * 8
  proved require second.size <= first.size, every word in first { lanes.has_no_aligned_11(word) }
  proved require descent.is_valid(), descent.state() == 0
  claim has_come_to(descent, first, added, top_start)
  claim every k in 0..8 {
    result[k] == lanes.finished_word(first, added, top_start + k)
  }

  claim Descent.add.calls.size <= if top_start < first.size { 1 } else { 0 }
  claim never panics

  start = first.size / 8 * 8
  if start == first.size {
    proof nothing_is_above(first, added)
    return [0; 8]
  }

  var flipped = block.load_padded(second, start)
  for k in 0..8 {
    flipped[k] ^= if start + k < first.size { flip } else { 0 }
  }

  eight = block.load_padded(first, start)
  finished = descent.add(eight, flipped)
  proof lanes.block_is_added(first, added, start, eight, flipped, finished, descent.state())
  finished
}

// Makes the rest of the pass down, and leaves its finished digits in `total`.
inline fn add_whole_blocks(
  edit total: [u64],
  edit descent: Descent,
  first: [u64],
  second: [u64],
  flip: u64,
) {
  spec added = addend(second, flip, first.size)
  spec top_start = first.size / 8 * 8
  require total.size > first.size
  proved require second.size <= first.size, every word in first { lanes.has_no_aligned_11(word) }
  proved require has_come_to(descent, first, added, top_start)
  claim has_come_to(descent, first, added, 0)
  claim every i in 0..top_start { total[i] == lanes.finished_word(first, added, i) }
  claim 8 * Descent.add.calls.size <= top_start
  claim never panics

  for index in reverse 0..first.size / 8 {
    invariant has_come_to(descent, first, added, 8 * index)
    invariant 8 * Descent.add.calls.size <= top_start - 8 * index
    invariant every i in 8 * index..top_start { total[i] == lanes.finished_word(first, added, i) }

    start = 8 * index
    var flipped = block.load_padded(second, start)
    for k in 0..8 { flipped[k] ^= flip }
    eight = block.load(first, start)
    finished = descent.add(eight, flipped)
    proof lanes.block_is_added(first, added, start, eight, flipped, finished, descent.state())
    block.store(edit total, start, finished)
  }
}

// Turns the finished digits into the sum's. They're the whole blocks in `total`, with `top` above
// them and the four digits of `ending` below.
inline fn pass_up(edit total: [u64], top: Block, ending: u64, sum: ProofOnly<Addition>) {
  require total.size > 0
  proved require sum.is_finished_in(total, top, ending)
  claim every i in 0..total.size { total[i] == sum.word(i) }
  claim 8 * Ascent.settle.calls.size <= total.size + 7
  claim never panics

  top_start = (total.size - 1) / 8 * 8
  var pass = Ascent.new(ending)
  for start in 0..top_start by 8 {
    invariant pass.rising() == sum.rising(start), pass.rising().carry <= 1
    invariant every i in 0..top_start {
      total[i] == if i < start { sum.word(i) } else { sum.finished(i) }
    }

    proof block_is_settled(sum, start, block.load(total, start), 8)
    block.store(edit total, start, pass.settle(block.load(total, start)))
  }

  proof block_is_settled(sum, top_start, top, 8)
  settled = pass.settle(top)
  for i in top_start..total.size { total[i] = settled[i - top_start] }
}
