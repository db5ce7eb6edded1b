import big { Nat }
import random
import zeckendorf { Number }
import ../wythoff { Move, Piles, Position }
import ../support/model
import ../support/samples { drawn, full_length, number_of, value_of, written }

fn position(first: Int, second: Int) -> Position {
  Position { first: Number.from_u64(u64(first)), second: Number.from_u64(u64(second)) }
}

fn taking(count: Int, from: Piles) -> Move { Move { from, count: Number.from_u64(u64(count)) } }

// This solves the game from its rules alone, working up from the empty position.
test "for small piles, the winning moves are just those that a full search finds" {
  var is_losing = [[false; 100]; 100]
  for x in 0..100 {
    for y in 0..100 {
      var wins = List<Move>()
      for n in 1..=x {
        if is_losing[x - n][y] { wins.push(taking(n, :first)) }
      }

      for n in 1..=y {
        if is_losing[x][y - n] { wins.push(taking(n, :second)) }
      }

      for n in 1..=min(x, y) {
        if is_losing[x - n][y - n] { wins.push(taking(n, :both)) }
      }

      is_losing[x][y] = wins.is_empty()
      expect position(x, y).is_losing() == wins.is_empty()
      expect position(x, y).winning_moves() == wins
      expect position(x, y).winning_move() == wins.first()
    }
  }
}

test "a move takes from the piles that it names" {
  expect position(5, 3).after(taking(5, :first)) == position(0, 3)
  expect position(5, 3).after(taking(2, :second)) == position(5, 1)
  expect position(5, 3).after(taking(3, :both)) == position(2, 0)
}

test "a move can't take nothing, or more than there is" {
  expect position(5, 3).after(taking(0, each(Piles.all))) is none
  expect position(3, 5).after(taking(4, each(:first, :both))) is none
  expect position(5, 3).after(taking(4, each(:second, :both))) is none
}

fn decimal_number(text: Str) -> Number { Number.parse_decimal(text) else panic("not a number") }

test "each pile has one partner, which may be larger or smaller" {
  partners = List.filled_by(11, pile => wythoff.partner(Number.from_u64(u64(pile))))
  expect "{partners}" == "[0, 2, 1, 5, 7, 3, 10, 4, 13, 15, 6]"
  expect wythoff.partner(Number.from_u64(100)) == Number.from_u64(162)
  expect wythoff.partner(Number.from_u64(162)) == Number.from_u64(100)
  expect wythoff.partner(decimal_number("1" + "0".repeat(30)))
    == decimal_number("1618033988749894848204586834366")
}

fn check_moves(start: Position, moves: [Move]) {
  expect start.winning_moves() == moves and start.winning_move() == moves.first()
}

test "a huge pile beside an empty, an equal or a tiny one has just one winning move" {
  huge = decimal_number("1" + "0".repeat(30))
  check_moves(Position { first: Number.zero(), second: huge }, [
    Move { from: :second, count: huge },
  ])
  check_moves(Position { first: huge, second: huge }, [Move { from: :both, count: huge }])
  check_moves(Position { first: huge, second: Number.from_u64(3) }, [
    Move { from: :first, count: decimal_number("999999999999999999999999999995") },
  ])
}

test "the winning moves are right on both sides of the limit on a short pile" {
  short = position(225_851_433_715, 225_851_433_716)
  expect short.first.digit_count() == 54 and short.second.digit_count() == 54
  check_moves(short, [taking(86_267_571_271, :first), taking(225_851_433_714, :both)])

  mixed = position(225_851_433_716, 225_851_433_717)
  expect mixed.first.digit_count() == 54 and mixed.second.digit_count() == 55
  check_moves(mixed, [taking(86_267_571_273, :second), taking(225_851_433_715, :both)])
}

// Wythoff's theorem, in ordinary integers.
fn loses(x: Nat, y: Nat) -> Bool {
  difference = y.checked_sub(x) else return loses(y, x)
  x == model.times_phi(difference)
}

fn check_advice(x: Nat, y: Nat) {
  start = Position { first: number_of(x), second: number_of(y) }
  moves = start.winning_moves()
  expect start.is_losing() == loses(x, y) and moves.is_empty() == loses(x, y)
  expect start.winning_move() == moves.first()
  for move in moves {
    count = value_of(move.count)
    first = x.checked_sub(if move.from is :second { Nat.zero() } else { count })
    second = y.checked_sub(if move.from is :first { Nat.zero() } else { count })
    expect not count.is_zero()
    expect first is some(a) and second is some(b) and loses(a, b)
  }
}

test "for large piles, each suggested move is legal and wins" (seed: u64) {
  var rng = random.new(seed)
  check_advice(value_of(drawn(edit rng, 300)), value_of(drawn(edit rng, 300)))
}

test "suggested moves win for piles of like size, whether or not they fit in a word" {
  var rng = random.new(1)
  for size in 30..140 {
    for other_size in [size - 1, size, size, size + 1] {
      check_advice(
        value_of(full_length(edit rng, size)),
        value_of(full_length(edit rng, other_size)),
      )
    }
  }
}

// Random piles are almost never losing ones, and seldom call for taking from both.
test "suggested moves win from a position that's built on a losing one" (seed: u64) {
  var rng = random.new(seed)
  n = value_of(drawn(edit rng, 300))
  extra = value_of(drawn(edit rng, 300))
  smaller = model.times_phi(n)
  larger = smaller.add(n)
  for x in [smaller, smaller.add(extra)] {
    for y in [larger, larger.add(extra)] {
      check_advice(x, y)
      check_advice(y, x)
    }
  }
}

// The count for both piles depends on the lowest digit in which they differ.
test "suggested moves win for piles that end in the same digits" {
  var rng = random.new(1)
  for size in 0..200 {
    ending = "0" + full_length(edit rng, size).digits()
    x = value_of(written(full_length(edit rng, 9).digits() + ending))
    check_advice(x, value_of(written(full_length(edit rng, 9).digits() + ending)))
    check_advice(x, x)
  }
}
