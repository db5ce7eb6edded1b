// The route through a long sum, which adds eight words at a time by lanes.stet's tables. carry.stet
// describes the two passes.
import ../proofs/passes
import ../proofs/strings
import ../proofs/totals { addend, is_total }
import ./ascent { Ascent, Rising, elevens_in, spill_from }
import ./block { Block }
import ./lanes { Descent }
import ./window
import ./words

part proofs/by_blocks

must only panic explicitly

// Does what carry.add does. The first number may have a 11, so long as it's not in an aligned pair.
pub simd fn add(edit total: [u64], first: [u64], second: [u64], flip: u64, extra: Int) {
  require total.size == first.size + 1, 0 <= extra <= 3
  proved require second.size <= first.size, every word in first { lanes.has_no_aligned_11(word) }
  claim is_total(total, first, second, flip, extra)
  claim 8 * Descent.add.calls.size <= first.size + 7, 8 * Ascent.settle.calls.size <= first.size + 8
  claim never panics

  spec sum = addition(first, second, flip, extra)

  // The top block is only partly there, so it's kept aside between the passes.
  top_start = first.size / 8 * 8
  var descent = Descent.new(), top: Block = [0; 8]
  if top_start < first.size {
    var added = block.load_padded(second, top_start)
    for k in 0..8 {
      invariant every j in 0..8 {
        added[j] == words.word_at(if j < k { sum.second } else { second }, top_start + j)
      }

      added[k] ^= if top_start + k < first.size { flip } else { 0 }
    }

    eight = block.load_padded(first, top_start)
    top = descent.add(eight, added)
    proof block_is_added(sum, top_start, eight, added, top, descent)
  }

  prove every k in 0..8 { top[k] == sum.finished(top_start + k) } by {
    lanes.word_is_finished(first, sum.second, top_start + k)
  }

  for start in reverse 0..top_start by 8 {
    spec done = (start + 7) / 8 * 8

    invariant descent.is_valid(), descent.state() == lanes.state_at(first, sum.second, 8 * done)
    invariant every i in done..top_start { total[i] == sum.finished(i) }

    var added = block.load_padded(second, start)
    for k in 0..8 { added[k] ^= flip }
    finished = descent.add(block.load(first, start), added)
    proof block_is_added(sum, start, block.load(first, start), added, finished, descent)
    block.store(edit total, start, finished)
  }

  var pass = Ascent.new(window.finish(descent.pending(), extra))
  for start in 0..top_start by 8 {
    invariant pass.rising() == sum.rising(start), pass.rising().carry <= 1
    invariant every i in 0..top_start {
      total[i] == if i < start { sum.word(i) } else { sum.finished(i) }
    }

    proof block_is_settled(sum, start, block.load(total, start), 8)
    block.store(edit total, start, pass.settle(block.load(total, start)))
  }

  proof block_is_settled(sum, top_start, top, 8)
  top = pass.settle(top)
  for i in top_start..total.size { total[i] = top[i - top_start] }
  proof blocks_are_added(first, second, flip, extra, total)
}
