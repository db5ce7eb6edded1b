// Ties the pass up, by words and by blocks, to the argument in proofs/passes.stet.
part of ascent

// The carry that the pass up brings to a word.
spec fn carry_into(digits: [u64], index: Int) -> u64 {
  decreases index
  claim result <= 1

  if index <= 0 { return 0 }
  passes.carry_out(
    words.word_at(digits, index - 1),
    words.word_at(digits, index),
    carry_into(digits, index - 1),
  )
}

spec fn settled_at(digits: [u64], index: Int) -> u64 {
  passes.settled_word(
    words.word_at(digits, index),
    words.word_at(digits, index + 1),
    carry_into(digits, index),
  )
}

proof fn no_word_clashes(digits: [u64], index: Int) {
  require index >= 0, passes.ending(words.string(digits)) is not :clash
  decreases index
  claim passes.ending(words.string_from(digits, index)) is not :clash
  claim words.word_at(digits, index) % 8 != 0b111

  if index > 0 {
    no_word_clashes(digits, index - 1)
    passes.clash_stays(words.string_from(digits, index), words.word_at(digits, index - 1), 64)
  }
}

proof fn words_are_settled(digits: [u64], settled: [u64], index: Int) {
  require 0 <= index <= digits.size,
    settled.size == digits.size,
    carry_into(digits, digits.size) == 0
  require every i in 0..digits.size { settled[i] == settled_at(digits, i) }
  decreases digits.size - index
  claim words.string_from(settled, index)
    == passes.settled(words.string_from(digits, index), carry_into(digits, index) == 1)

  if index < digits.size {
    words_are_settled(digits, settled, index + 1)
    next = words.word_at(digits, index + 1)
    passes.word_is_settled(
      words.string_from(digits, index + 1),
      digits[index],
      next,
      carry_into(digits, index),
    )
  }
}

pub proof fn small_word_keeps_its_carry(word: u64, carry: u64) {
  require word < 32, carry <= 1
  claim passes.carry_out(word, 0, carry) == 0 by bits
}

// What the pass up by blocks brings to one word from the word below.
pub spec data Rising { spill: u64, carry: u64 }

pub spec fn elevens_in(finished: u64) -> u64 { finished & (finished >> 1) & 0x5555_5555_5555_5555 }

pub spec fn spill_from(finished: u64) -> u64 {
  ((finished +% elevens_in(finished)) >> 60) | ((elevens_in(finished) >> 58) & 0b1_0000)
}

pub spec fn Rising.digits(self, finished: u64) -> u64 {
  ((finished +% elevens_in(finished)) <<% 4) | @spill
}

pub spec fn Rising.settled(self, finished: u64) -> u64 {
  passes.settled_word(@digits(finished), spill_from(finished), @carry)
}

pub spec fn Rising.after(self, finished: u64) -> Rising {
  Rising {
    spill: spill_from(finished),
    carry: passes.carry_out(@digits(finished), spill_from(finished), @carry),
  }
}

pub spec fn Rising.after_words(self, finished: Block, count: Int) -> Rising {
  require 0 <= count <= 8
  decreases count

  if count == 0 { self } else { @after_words(finished, count - 1).after(finished[count - 1]) }
}

pub spec fn Ascent.rising(self) -> Rising { Rising { spill: @spills[7], carry: @carry } }

spec fn Rising.spill_into(self, finished: Block, k: Int) -> u64 {
  require 0 <= k <= 8

  if k == 0 { @spill } else { spill_from(finished[k - 1]) }
}

// Each word has been moved to its place, and has handed its spill to the next.
spec fn is_moved_up(from: Rising, finished: Block, digits: Block, spills: Block) -> Bool {
  every k in 0..8 {
    spills[k] == spill_from(finished[k])
      and digits[k] == Rising { ..from, spill: from.spill_into(finished, k) }.digits(finished[k])
  }
}

// The carry that would come to word k of a block, if carry_through did one word at a time.
spec fn carry_at(digits: Block, above: Block, carry: u64, k: Int) -> u64 {
  require 0 <= k <= 8
  decreases k
  claim carry > 1 or result <= 1

  if k == 0 { return carry }
  passes.carry_out(digits[k - 1], above[k - 1], carry_at(digits, above, carry, k - 1))
}

// Moving all the words and then carrying is the same as doing both to one word after another.
proof fn carries_rise(from: Rising, finished: Block, digits: Block, spills: Block, count: Int) {
  require 0 <= count <= 8, is_moved_up(from, finished, digits, spills)
  decreases count
  claim every k in 0..=count {
    from.after_words(finished, k) == Rising {
      spill: from.spill_into(finished, k),
      carry: carry_at(digits, spills, from.carry, k),
    }
  }

  if count > 0 { carries_rise(from, finished, digits, spills, count - 1) }
}

// One word's part in the addition that takes the carries from word to word.
spec fn has_carry_out(filled: u64, carried: u64, carries: u64, k: Int) -> Bool {
  require 0 <= k < 8

  ((carries >> (k + 1)) & 1 == 1)
    == (carried < filled or (carried == u64.max_value() and (carries >> k) & 1 == 1))
}

// A word's own addition, before any carry has come to it.
spec fn is_carried(word: u64, above: u64, filled: u64, carried: u64) -> Bool {
  filled == word | passes.below_a_one(word, above)
    and carried == filled +% (word & passes.below_a_one(word, above))
}

proof fn carries_cross_words(
  digits: Block,
  above: Block,
  filled: Block,
  carried: Block,
  carries: u64,
  count: Int,
) {
  require 0 <= count <= 8
  require every k in 0..8 { is_carried(digits[k], above[k], filled[k], carried[k]) }
  require every k in 0..8 { has_carry_out(filled[k], carried[k], carries, k) }
  decreases count
  claim every k in 0..=count {
    carry_at(digits, above, carries & 1, k) == (carries >> k) & 1
  }

  if count > 0 {
    carries_cross_words(digits, above, filled, carried, carries, count - 1)
  }
}
