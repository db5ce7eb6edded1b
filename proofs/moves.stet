// Why a pile's digits give its partner, and the count to take from both piles.
part of wythoff

spec fn partner_digits(n: Int) -> Int {
  if golden.ends_evenly(n) { 2 * n } else { n / 2 }
}

proof fn partner_is_shifted(n: Int) {
  require n >= 0, strings.is_spaced(n)
  claim strings.is_number(partner_digits(n), partner_of(strings.value(n)))

  smaller = min(n, partner_digits(n))
  golden.error_is_small(smaller)
  golden.has_a_sign(strings.value(smaller), -strings.worth(smaller).lowered)
  partner_is_unique(strings.value(n), strings.value(partner_digits(n)))
}

// Whether a's error is above b's. The lowest digit in which they differ decides that.
spec fn errs_more(a: Int, b: Int) -> Bool {
  require a >= 0, b >= 0
  decreases a + b

  if a == b { false } else if a % 2 != b % 2 { a % 2 == 0 } else { errs_more(b / 2, a / 2) }
}

proof fn errors_are_compared(a: Int, b: Int) {
  require a >= 0, b >= 0, strings.is_spaced(a), strings.is_spaced(b)
  decreases a + b

  spec (x, y) = (strings.worth(a), strings.worth(b))
  claim is_positive(x.value - y.value, y.lowered - x.lowered) == errs_more(a, b)

  if a % 2 != b % 2 {
    (even, odd) = if a % 2 == 0 { (x, y) } else { (y, x) }
    golden.error_is_small(a)
    golden.error_is_small(b)
    golden.sum_is_positive(even.value + 2, -even.lowered - 1, -odd.value - 2, odd.lowered + 1)
    golden.has_a_sign(even.value - odd.value, odd.lowered - even.lowered)
  } else if a != b {
    errors_are_compared(b / 2, a / 2)
  }
}

proof fn count_for_both(smaller: Int, larger: Int) {
  require 0 <= smaller <= larger, strings.is_spaced(smaller), strings.is_spaced(larger)

  spec (x, y) = (strings.value(smaller), strings.value(larger))
  spec bonus = if errs_more(smaller, larger) { 1 } else { 0 }
  claim count_to_win(x, y, :both) == strings.value(4 * smaller) - strings.value(2 * larger) + bonus
  claim strings.is_spaced(4 * smaller),
    strings.is_spaced(2 * larger),
    bonus <= strings.value(2 * larger)

  (low, high) = (strings.value(2 * smaller), strings.value(2 * larger))
  strings.order_is_kept(smaller, larger)
  errors_are_compared(2 * larger, 2 * smaller)
  golden.error_is_small(2 * smaller)
  golden.error_is_small(2 * larger)
  golden.sum_is_positive(high + 2, -y - 1, -low - 1, x + 1)
  golden.sum_is_positive(low + 2, -x - 1, -high - 1, y + 1)
  golden.has_a_sign(low - high + 1, y - x)
  floor_is_unique(y - x, high - low - bonus)
}

spec fn differs_at_even_zero(a: u64, b: u64) -> Bool {
  (a ^ word.even_places) & (a ^ b) & (0 -% (a ^ b)) != 0
}

// The lowest words that differ decide, whatever is above them.
proof fn words_decide(a_high: Int, b_high: Int, a: u64, b: u64, bit: Int) {
  require a_high >= 0, b_high >= 0, 0 <= bit <= 64
  decreases 64 - bit

  spec (x, y) = (
    strings.joined(a_high, Int(a) >> bit, 64 - bit),
    strings.joined(b_high, Int(b) >> bit, 64 - bit),
  )
  claim x >= 0, y >= 0
  claim (if bit % 2 == 0 { errs_more(x, y) } else { errs_more(y, x) })
    == if bit == 64 or a >> bit == b >> bit {
      errs_more(a_high, b_high)
    } else {
      differs_above(a, b, bit)
    }

  if bit < 64 {
    words_decide(a_high, b_high, a, b, bit + 1)
    strings.next_bit(a_high, a, bit)
    strings.next_bit(b_high, b, bit)
    lowest_difference(a, b, bit)
  }
}

spec fn differs_above(a: u64, b: u64, bit: Int) -> Bool {
  require 0 <= bit < 64

  differs_at_even_zero((a >> bit) << bit, (b >> bit) << bit)
}

proof fn lowest_difference(a: u64, b: u64, bit: Int) {
  require 0 <= bit < 64

  spec is_same = (a >> bit) & 1 == (b >> bit) & 1
  claim (a >> bit == b >> bit)
    == (is_same and (bit == 63 or a >> (bit + 1) == b >> (bit + 1))) by bits
  claim is_same or differs_above(a, b, bit) == ((a >> bit) & 1 == bit % 2) by bits
  claim not is_same or bit == 63 or differs_above(a, b, bit) == differs_above(a, b, bit + 1) by bits
}

// If the lists agree until one ends, the other can only have a 1 in its next word, or nothing.
proof fn lists_decide(a: [u64], b: [u64], at: Int, index: Int) {
  require 0 <= index <= at, every i in 0..at { words.word_at(a, i) == words.word_at(b, i) }
  require at >= min(a.size, b.size) or a[at] != b[at]
  require words.string_from(a, index)
    <= words.string_from(b, index)
    <= 2 * words.string_from(a, index) + 1
  decreases at - index
  claim errs_more(words.string_from(a, index), words.string_from(b, index))
    == differs_at_even_zero(words.word_at(a, at), words.word_at(b, at))

  (x, y) = (words.word_at(a, index), words.word_at(b, index))
  words_decide(words.string_from(a, index + 1), words.string_from(b, index + 1), x, y, 0)
  if index < at { lists_decide(a, b, at, index + 1) }
}

proof fn longer_partner_is_larger(pile: Number, other: Number, size: Int, other_size: Int) {
  require golden.ends_evenly(other.string()), 0 <= size <= other_size, pile.string() < 1 << size
  require other_size == 0 or 1 << other_size <= 2 * other.string()
  claim pile.value() < partner_of(other.value())

  zeckendorf.is_well_formed(pile)
  partner_is_shifted(other.string())
  strings.order_is_kept(pile.string(), 2 * other.string())
}

// The move is the first kind that has a positive count, or none if there's no such kind.
spec fn is_first_count(x: Int, y: Int, advice: Move?) -> Bool {
  move = advice else return has_no_count(x, y)
  0 < move.count.value() == count_to_win(x, y, move.from)
    and (move.from is :first or count_to_win(x, y, :first) <= 0)
    and (move.from is not :both or count_to_win(x, y, :second) <= 0)
}

proof fn short_piles_are_compared(first: u64, second: u64) {
  require strings.is_spaced(first), strings.is_spaced(second)

  spec (x, y) = (strings.value(first), strings.value(second))
  spec (smaller, larger) = (min(first, second), max(first, second))
  spec bonus = if differs_at_even_zero(smaller, larger) { 1 } else { 0 }
  claim (first == partner_digits(second)) == has_no_count(x, y)
  claim (first > partner_digits(second)) == (count_to_win(x, y, :first) > 0)
  claim (second > partner_digits(first)) == (count_to_win(x, y, :second) > 0)
  claim count_to_win(x, y, :first) == x - strings.value(partner_digits(second))
  claim count_to_win(x, y, :second) == y - strings.value(partner_digits(first))
  claim count_to_win(x, y, :both) == strings.value(4 * smaller) - strings.value(2 * larger) + bonus
  claim strings.is_spaced(4 * smaller), bonus <= strings.value(2 * larger)

  partner_is_shifted(first)
  partner_is_shifted(second)
  strings.order_is_kept(first, partner_digits(second))
  strings.order_is_kept(second, partner_digits(first))
  partner_is_unique(y, x)
  some_count_is_positive(x, y)
  count_for_both(smaller, larger)
  words_decide(0, 0, smaller, larger, 0)
}

// The counts tell just which moves win, and whether any does.
proof fn counts_are_wins(position: Position) {
  spec (x, y) = (position.first.value(), position.second.value())
  claim position.is_lost() == has_no_count(x, y)
  claim every move: Move {
    position.is_won_by(move) == (0 < move.count.value() == count_to_win(x, y, move.from))
  } by {
    count_is_unique(x, y, move.from, move.count.value())

    // What the move leaves is lost just if it fits the formula.
    (first, second) = left_after(x, y, move.from, move.count.value())
    if first >= 0 and second >= 0 { formula_is_right(first, second) }
  }

  formula_is_right(x, y)
  some_count_is_positive(x, y)
}
