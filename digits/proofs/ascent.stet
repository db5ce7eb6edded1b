// Ties the pass up, by words and by blocks, to the argument in proofs/passes.stet.
part of ascent

// The carry that the pass up brings to a word.
spec fn carry_into(digits: [u64], index: Int) -> u64 {
  decreases index
  claim result <= 1

  if index <= 0 { return 0 }
  passes.carry_out(
    words.word_at(digits, index - 1),
    words.word_at(digits, index),
    carry_into(digits, index - 1),
  )
}

spec fn settled_at(digits: [u64], index: Int) -> u64 {
  passes.settled_word(
    words.word_at(digits, index),
    words.word_at(digits, index + 1),
    carry_into(digits, index),
  )
}

proof fn no_word_clashes(digits: [u64], index: Int) {
  require index >= 0, passes.ending(words.string(digits)) is not :clash
  decreases index
  claim passes.ending(words.string_from(digits, index)) is not :clash
  claim words.word_at(digits, index) % 8 != 0b111

  if index > 0 {
    no_word_clashes(digits, index - 1)
    passes.clash_stays(words.string_from(digits, index), words.word_at(digits, index - 1), 64)
  }
}

proof fn words_are_settled(digits: [u64], settled: [u64], index: Int) {
  require 0 <= index <= digits.size,
    settled.size == digits.size,
    carry_into(digits, digits.size) == 0
  require every i in 0..digits.size { settled[i] == settled_at(digits, i) }
  decreases digits.size - index
  claim words.string_from(settled, index)
    == passes.settled(words.string_from(digits, index), carry_into(digits, index) == 1)

  if index < digits.size {
    words_are_settled(digits, settled, index + 1)
    next = words.word_at(digits, index + 1)
    passes.word_is_settled(
      words.string_from(digits, index + 1),
      digits[index],
      next,
      carry_into(digits, index),
    )
  }
}

pub proof fn small_word_keeps_its_carry(word: u64, carry: u64) {
  require word < 32, carry <= 1
  claim passes.carry_out(word, 0, carry) == 0 by bits
}

// What the pass up by blocks brings to one word from the word below.
pub spec data Rising { spill: u64, carry: u64 }

pub spec fn elevens_in(finished: u64) -> u64 { finished & (finished >> 1) & 0x5555_5555_5555_5555 }

pub spec fn spill_from(finished: u64) -> u64 {
  ((finished +% elevens_in(finished)) >> 60) | ((elevens_in(finished) >> 58) & 0b1_0000)
}

pub spec fn Rising.digits(self, finished: u64) -> u64 {
  ((finished +% elevens_in(finished)) <<% 4) | @spill
}

pub spec fn Rising.settled(self, finished: u64) -> u64 {
  passes.settled_word(@digits(finished), spill_from(finished), @carry)
}

pub spec fn Rising.after(self, finished: u64) -> Rising {
  Rising {
    spill: spill_from(finished),
    carry: passes.carry_out(@digits(finished), spill_from(finished), @carry),
  }
}

pub spec fn Rising.after_words(self, finished: Block, count: Int) -> Rising {
  require 0 <= count <= 8
  decreases count

  if count == 0 { self } else { @after_words(finished, count - 1).after(finished[count - 1]) }
}

pub spec fn Ascent.rising(self) -> Rising { Rising { spill: @spills[7], carry: @carry } }

// One word's part in the addition that takes the carries from word to word.
spec fn starts_or_passes(digits: u64, above: u64, starts: u64, passes_on: u64, k: Int) -> Bool {
  filled = digits | passes.below_a_one(digits, above)
  carried = filled +% (digits & passes.below_a_one(digits, above))
  has_bit(starts, k) == (carried < filled) and has_bit(passes_on, k) == (carried == u64.max_value())
}

proof fn carry_crosses_word(
  digits: u64,
  above: u64,
  starts: u64,
  passes_on: u64,
  carry: u64,
  k: Int,
) {
  require 0 <= k < 8, starts < 256, passes_on < 256, carry <= 1, starts & passes_on == 0
  require starts_or_passes(digits, above, starts, passes_on, k)

  spec carries = (passes_on +% (starts <<% 1) +% carry) ^ passes_on
  claim (carries >> (k + 1)) & 1 == passes.carry_out(digits, above, (carries >> k) & 1) by bits
}

proof fn carries_cross_words(
  from: Rising,
  finished: Block,
  starts: u64,
  passes_on: u64,
  count: Int,
) {
  require 0 <= count <= 8, starts < 256, passes_on < 256, from.carry <= 1
  require every k in 0..8 {
    starts_or_passes(digits_in(from, finished, k), spill_from(finished[k]), starts, passes_on, k)
  }

  decreases count

  spec carries = (passes_on +% (starts <<% 1) +% from.carry) ^ passes_on
  claim from.after_words(finished, count).carry == (carries >> count) & 1, carries < 512
  claim from.after_words(finished, count).spill
    == if count == 0 { from.spill } else { spill_from(finished[count - 1]) }

  prove starts & passes_on == 0 by bits
  if count > 0 {
    carries_cross_words(from, finished, starts, passes_on, count - 1)
    (digits, above) = (digits_in(from, finished, count - 1), spill_from(finished[count - 1]))
    carry_crosses_word(digits, above, starts, passes_on, from.carry, count - 1)
  }
}

// The first `count` words of a block have been settled, and the rest only moved to their places.
spec fn Rising.has_settled(self, finished: Block, digits: Block, count: Int) -> Bool {
  every k in 0..8 {
    digits[k]
      == if k < count {
        @after_words(finished, k).settled(finished[k])
      } else {
        digits_in(self, finished, k)
      }
  }
}

proof fn carry_comes_in(
  from: Rising,
  finished: Block,
  k: Int,
  filled: u64,
  carried: u64,
  carry: u64,
) {
  require 0 <= k < 8

  spec (rising, digits) = (from.after_words(finished, k), digits_in(from, finished, k))
  spec below_a_one = passes.below_a_one(digits, spill_from(finished[k]))

  require digits == rising.digits(finished[k]), carry == rising.carry, carry <= 1
  require filled == digits | below_a_one, carried == filled +% (digits & below_a_one)

  claim rising.settled(finished[k])
    == (if carry == 1 { carried +% 1 } else { carried }) & (digits | ~filled)
}

spec fn digits_in(from: Rising, finished: Block, k: Int) -> u64 {
  require 0 <= k < 8

  Rising { ..from, spill: if k == 0 { from.spill } else { spill_from(finished[k - 1]) } }.digits(
    finished[k]
  )
}
