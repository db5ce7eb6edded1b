// Ties a sum by blocks to the argument in proofs/passes.stet.
part of by_blocks

// A whole sum by blocks, described a word at a time.
spec data Addition { first: List<u64>, second: List<u64>, ending: u64 }

spec fn Addition.finished(self, index: Int) -> u64 { lanes.finished_word(@first, @second, index) }

spec fn Addition.rising(self, index: Int) -> Rising {
  decreases index

  if index <= 0 {
    Rising { spill: @ending, carry: 0 }
  } else {
    @rising(index - 1).after(@finished(index - 1))
  }
}

spec fn Addition.word(self, index: Int) -> u64 {
  opaque
  @rising(index).settled(@finished(index))
}

// The pass down has added the words from `start` up.
spec fn has_come_to(descent: Descent, first: [u64], second: [u64], start: Int) -> Bool {
  descent.is_valid() and descent.state() == lanes.state_at(first, second, 8 * start)
}

proof fn nothing_is_above(first: [u64], second: [u64]) {
  require lanes.can_add(first, second)
  claim every k in 0..8 { lanes.finished_word(first, second, first.size + k) == 0 } by {
    lanes.word_is_finished(first, second, first.size + k)
  }
}

// These hold what the pass down has left for the pass up.
spec fn Addition.is_finished_in(self, total: [u64], top: Block, ending: u64) -> Bool {
  top_start = (total.size - 1) / 8 * 8
  ending == @ending
    and (every i in 0..top_start { total[i] == @finished(i) })
    and every k in 0..8 { top[k] == @finished(top_start + k) }
}

proof fn block_is_settled(sum: Addition, start: Int, finished: Block, count: Int) {
  require start >= 0, 0 <= count <= 8, every k in 0..8 { finished[k] == sum.finished(start + k) }
  decreases count
  claim sum.rising(start).after_words(finished, count) == sum.rising(start + count)
  claim every k in 0..count {
    sum.rising(start).after_words(finished, k).settled(finished[k]) == sum.word(start + k)
  }

  if count > 0 { block_is_settled(sum, start, finished, count - 1) }
}

// What the pass up has still to settle when it comes to a word.
spec fn Addition.unsettled(self, index: Int) -> Int {
  16 * lanes.finished_from(@first, @second, 8 * index) + @rising(index).spill
}

spec fn Addition.has_room(self, index: Int) -> Bool {
  Rising { spill, carry } = @rising(index)
  carry <= 1
    and spill < 32
    and (spill < 16 or lanes.finished_from(@first, @second, 8 * index) % 2 == 0)
}

proof fn digits_are_moved(finished: u64) {
  spec kept = (finished +% elevens_in(finished)) <<% 4
  claim 16 * lanes.decoded(finished) == (Int(spill_from(finished)) << 64) + kept by bits
  claim spill_from(finished) < 32, (spill_from(finished) < 16) == (finished >> 62 < 0b11) by bits
}

proof fn blocks_are_settled(sum: Addition, total: [u64], index: Int) {
  require lanes.can_add(sum.first, sum.second), 0 <= index < total.size, sum.has_room(index)
  require total.size == sum.first.size + 1, every i in 0..total.size { total[i] == sum.word(i) }
  decreases total.size - index
  claim words.string_from(total, index)
    == passes.settled(sum.unsettled(index), sum.rising(index).carry == 1)

  (from, finished) = (sum.rising(index), sum.finished(index))
  lanes.word_is_finished(sum.first, sum.second, index)
  digits_are_moved(finished)
  passes.spill_is_added((finished +% elevens_in(finished)) <<% 4, from.spill)
  prove sum.unsettled(index) == (sum.unsettled(index + 1) << 64) + from.digits(finished)
  passes.word_is_settled(
    sum.unsettled(index + 1),
    from.digits(finished),
    spill_from(finished),
    from.carry,
  )
  unfold sum.word(index)
  if index + 1 < total.size {
    blocks_are_settled(sum, total, index + 1)
  } else {
    ascent.small_word_keeps_its_carry(from.digits(finished), from.carry)
  }
}

spec fn addition(first: [u64], second: [u64], flip: u64, extra: Int) -> Addition {
  require 0 <= extra <= 3

  added = addend(second, flip, first.size)
  Addition {
    first,
    second: added,
    ending: window.finish(lanes.pending_in(lanes.state_at(first, added, 0)), extra),
  }
}

proof fn blocks_are_added(first: [u64], second: [u64], flip: u64, extra: Int, total: [u64]) {
  require 0 <= extra <= 3, every word in first { lanes.has_no_aligned_11(word) }

  spec sum = addition(first, second, flip, extra)

  require total.size == first.size + 1, every i in 0..total.size { total[i] == sum.word(i) }

  claim is_total(total, first, second, flip, extra)

  (a, b) = (words.string(first), words.string(sum.second))
  pending = lanes.pending_in(lanes.state_at(first, sum.second, 0))
  lanes.lists_are_added(first, sum.second)
  window.finish_is_right(a, b, lanes.finished_from(first, sum.second, 0), pending, extra)
  blocks_are_settled(sum, total, 0)
  passes.is_settled(sum.unsettled(0), strings.value(a) + strings.value(b) + extra)
}
