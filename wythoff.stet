// Wythoff's game, for piles of any size.
//
// There are two piles of counters. A move takes one or more from one pile, or equally many from
// both, and whoever takes the last counter wins. The player to move loses just if the piles are
// n phi and n phi^2, each rounded down, for some whole n.

pub module

import ./digits/carry
import ./digits/short
import ./digits/word
import ./digits/words
import ./proofs/golden { is_positive }
import ./proofs/strings
import ./zeckendorf { Number }

part proofs/game, proofs/moves

pub data Position { first: Number, second: Number }

pub type Piles = first | second | both

// `count` counters are taken from each pile that's named.
pub data Move { from: Piles, count: Number }

// Returns the position after a move, or none if it takes nothing, or more than a pile has.
pub fn Position.after(self, move: Move) -> Position? {
  claim (result is not none) == @allows(move)
  claim if result is some(next) {
    (next.first.value(), next.second.value()) == @piles_after(move)
  }

  claim never panics

  if move.count.is_zero() { return none }
  Position {
    first: if move.from is :second { copy @first } else { try @first.checked_sub(move.count) },
    second: if move.from is :first { copy @second } else { try @second.checked_sub(move.count) },
  }
}

// Whether the player to move loses against the best play. That includes having no counters left.
pub fn Position.is_losing(self) -> Bool {
  claim result == @is_lost()
  claim never panics

  target = partner(@first)
  proof zeckendorf.equal_values_are_equal(target, @second)
  target == @second
}

// Returns the one size of the other pile that makes a losing position with this one.
pub fn partner(pile: Number) -> Number {
  claim every other: Number {
    loses(pile.value(), other.value()) == (other.value() == result.value())
  } by {
    formula_is_right(pile.value(), other.value())
    partner_is_unique(pile.value(), other.value())
  }

  claim result.value() == partner_of(pile.value()), result.string() == partner_digits(pile.string())
  claim never panics

  proof {
    zeckendorf.is_well_formed(pile)
    partner_is_shifted(pile.string())
  }

  if pile.is_zero() { return Number.zero() }

  // The smaller pile ends in an even number of zeros, and the larger is the same with one more.
  if pile.ends_evenly() { pile.shift_up() } else { pile.shift_down() }
}

// Returns the first of the winning moves, or none if this position is a losing one.
pub fn Position.winning_move(self) -> Move? {
  claim (result is none) == @is_lost()
  claim if result is some(move) { @is_won_by(move) }
  claim if result is some(move) {
    every other: Move {
      if @is_won_by(other) { Int(move.from) <= Int(other.from) }
    }
  }

  claim never panics

  proof {
    counts_are_wins(self)
    zeckendorf.is_well_formed(@first)
    zeckendorf.is_well_formed(@second)
  }

  if @first.short() is some(first) and @second.short() is some(second) {
    return short_winning_move(first, second)
  }

  @winning_move_from(:first) else @winning_move_from(:second) else @winning_move_from(:both)
}

// Does the same for short piles, whose digits compare as plain words do. Which move wins
// can't be predicted, so it's chosen without a branch, and then there's a single subtraction.
inline fn short_winning_move(first: u64, second: u64) -> Move? {
  proved require first < short.limit, second < short.limit
  proved require strings.is_spaced(first), strings.is_spaced(second)
  claim is_first_count(strings.value(first), strings.value(second), result)
  claim never panics

  proof short_piles_are_compared(first, second)
  (first_target, second_target) = (short_partner(second), short_partner(first))
  if first == first_target { return none }

  (is_first, is_second) = (first > first_target, second > second_target)
  is_both = not (is_first | is_second)
  (smaller, larger) = (min(first, second), max(first, second))
  pile = choose(is_first, first, choose(is_second, second, smaller << 2))
  target = choose(is_first, first_target, choose(is_second, second_target, larger << 1))
  bonus = Int(is_both & rounds_up(smaller, larger))
  Move {
    from: Piles.all[Int(not is_first) + Int(is_both)],
    count: zeckendorf.of_one_word(short.difference(pile, target, bonus)),
  }
}

inline fn short_partner(pile: u64) -> u64 {
  proved require pile < short.limit
  claim result == partner_digits(pile)

  choose(word.ends_evenly(pile), pile << 1, pile >> 1)
}

// Both values are worked out first, so this is a conditional move. A nested `if` would branch.
inline fn choose(is_so: Bool, if_so: u64, if_not: u64) -> u64 {
  if is_so { if_so } else { if_not }
}

// Returns every move that leaves the opponent in a losing position. There's at most one from the
// first pile, one from the second and one from both, and they're listed in that order.
pub fn Position.winning_moves(self) -> List<Move> {
  claim every move in result { @is_won_by(move) }
  claim every move: Move {
    if @is_won_by(move) {
      any found in result {
        found.from == move.from and found.count.value() == move.count.value()
      }
    }
  }

  claim every i in 1..result.size { Int(result[i - 1].from) < Int(result[i].from) }
  claim never panics

  proof counts_are_wins(self)
  Piles.all.filter_map(from => @winning_move_from(from))
}

fn Position.winning_move_from(self, from: Piles) -> Move? {
  spec needed = count_to_win(@first.value(), @second.value(), from)
  claim (result is none) == (needed <= 0)
  claim if result is some(move) { move.from == from and move.count.value() == needed }
  claim never panics

  count = try match from {
    :first => excess_over_partner(@first, @second)
    :second => excess_over_partner(@second, @first)
    :both => if @first.compare(@second) < 0 {
      excess_of_both(@first, @second)
    } else {
      excess_of_both(@second, @first)
    }
  }

  if count.is_zero() { none } else { Move { from, count } }
}

// Returns how many counters to take to leave the other pile's partner, or none if there aren't
// enough.
fn excess_over_partner(pile: Number, other: Number) -> Number? {
  spec excess = pile.value() - partner_of(other.value())
  claim if result is some(count) { count.value() == excess } else { excess <= 0 }
  claim never panics

  // This test is only for speed. A partner with more digits than the pile would be refused below,
  // but only after all of its words had been written.
  if other.ends_evenly() and other.digit_count() >= pile.digit_count() {
    proof longer_partner_is_larger(pile, other, pile.digit_count(), other.digit_count())
    return none
  }

  pile.checked_sub(partner(other))
}

// A move from both piles keeps their difference, and the losing piles for n differ by n. So the
// count is smaller - (larger - smaller) phi, rounded up. That's the smaller pile's digits moved up
// two places, less the larger's moved up one, and perhaps one more. Returns none if it's negative.
fn excess_of_both(smaller: Number, larger: Number) -> Number? {
  spec excess = count_to_win(smaller.value(), larger.value(), :both)
  proved require smaller.value() <= larger.value()
  claim if result is some(count) { count.value() == excess } else { excess <= 0 }
  claim never panics

  proof {
    zeckendorf.is_well_formed(smaller)
    zeckendorf.order_of_numbers(smaller, larger)
    count_for_both(smaller.string(), larger.string())
  }

  pile = zeckendorf.trimmed(words.raised_near(smaller.words, 2))
  target = larger.shift_up()
  if pile.compare(target) < 0 { return none }

  at = smaller.words.common_prefix(larger.words).size
  proof {
    zeckendorf.order_of_numbers(pile, target)
    lists_decide(smaller.words, larger.words, at, 0)
  }

  bonus = Int(rounds_up(words.at(smaller.words, at), words.at(larger.words, at)))
  zeckendorf.trimmed(carry.difference(pile.words, target.words, bonus))
}

// Whether that count needs the one more, given the lowest words in which the piles differ. A digit
// in an even place gains a little on phi when it's moved up, and one in an odd place loses. The
// lowest digit that differs outweighs all the others.
inline fn rounds_up(smaller: u64, larger: u64) -> Bool {
  differences = smaller ^ larger
  (smaller ^ word.even_places) & differences & (0 -% differences) != 0
}

// The game's rules, for use in claims. The player to move loses if every move leaves a position
// that the opponent doesn't lose, which includes having no move at all.
pub spec fn loses(first: Int, second: Int) -> Bool {
  opaque

  require first >= 0, second >= 0
  decreases first + second

  (every n in 1..first + 1 { not loses(first - n, second) })
    and (every n in 1..second + 1 { not loses(first, second - n) })
    and (every n in 1..min(first, second) + 1 { not loses(first - n, second - n) })
}

// Whether the player to move loses, by those rules.
pub spec fn Position.is_lost(self) -> Bool { loses(@first.value(), @second.value()) }

// Whether a move is legal.
pub spec fn Position.allows(self, move: Move) -> Bool {
  (first, second) = @piles_after(move)
  move.count.value() >= 1 and first >= 0 and second >= 0
}

// Whether a move is legal, and leaves the opponent in a losing position.
pub spec fn Position.is_won_by(self, move: Move) -> Bool {
  (first, second) = @piles_after(move)
  @allows(move) and loses(first, second)
}

pub spec fn Position.piles_after(self, move: Move) -> (Int, Int) {
  left_after(@first.value(), @second.value(), move.from, move.count.value())
}

// What's left of two piles once a move has taken `count` counters. It's negative if there weren't
// enough.
pub spec fn left_after(first: Int, second: Int, from: Piles, count: Int) -> (Int, Int) {
  match from {
    :first => (first - count, second)
    :second => (first, second - count)
    :both => (first - count, second - count)
  }
}
