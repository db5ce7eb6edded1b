// Wythoff's game, for piles of any size.
//
// There are two piles of counters. A move takes one or more from one pile, or equally many from
// both, and whoever takes the last counter wins. The player to move loses just if the piles are
// n phi and n phi^2, each rounded down, for some whole n.

pub module

import ./zeckendorf { Number }

pub data Position { first: Number, second: Number }

pub type Piles = first | second | both

// `count` counters are taken from each pile that's named.
pub data Move { from: Piles, count: Number }

// Returns the position after a move, or none if it takes nothing, or more than a pile has.
pub fn Position.after(self, move: Move) -> Position? {
  if move.count.is_zero() { return none }
  Position {
    first: if move.from is :second { copy @first } else { try @first.checked_sub(move.count) },
    second: if move.from is :first { copy @second } else { try @second.checked_sub(move.count) },
  }
}

// Whether the player to move loses against the best play. That includes having no counters left.
pub fn Position.is_losing(self) -> Bool { partner(@first) == @second }

// Returns the one size of the other pile that makes a losing position with this one.
pub fn partner(pile: Number) -> Number {
  // The smaller pile ends in an even number of zeros, and the larger is the same with one more.
  zeros = pile.trailing_zeros() else return Number.zero()
  if zeros % 2 == 0 { pile.shift_up() } else { pile.shift_down() }
}

// Returns the first of the winning moves, or none if this position is a losing one.
pub fn Position.winning_move(self) -> Move? {
  tested claim (result is none) == @is_losing()
  tested claim if result is some(move) { @after(move) is some(next) and next.is_losing() }

  @winning_move_from(:first) else @winning_move_from(:second) else @winning_move_from(:both)
}

// Returns every move that leaves the opponent in a losing position. There's at most one from the
// first pile, one from the second and one from both, and they're listed in that order.
pub fn Position.winning_moves(self) -> List<Move> {
  Piles.all.filter_map(from => @winning_move_from(from))
}

fn Position.winning_move_from(self, from: Piles) -> Move? {
  count = try match from {
    :first => excess(@first, partner(@second))
    :second => excess(@second, partner(@first))
    :both => {
      // This move keeps the piles' difference, and the losing piles for n differ by n.
      smaller = if @first.compare(@second) < 0 { @first } else { @second }
      excess(smaller, @first.abs_diff(@second).mul_phi())
    }
  }

  Move { from, count }
}

// Returns how many counters to take to leave `target`, or none if the pile isn't larger than that.
fn excess(pile: Number, target: Number) -> Number? {
  if pile == target { none } else { pile.checked_sub(target) }
}
