// Runs each operation on numbers of a million digits. That's too many for the tests' model, so the
// results are checked by their remainders modulo a prime.
import big { Nat }
import random
import zeckendorf { Number }
import ../support/checks { check, prime, remainder }
import ../support/model { times_phi }
import ../support/samples { full_length, repeating }
import ../wythoff { Position }

const size = 1_000_000

fn check_arithmetic(a: Number, b: Number) {
  (x, y) = (remainder(a), remainder(b))
  check(remainder(a.add(b)) == (x + y) % prime, "add")
  check(remainder(a.abs_diff(b)) == (a.compare(b) * (x - y)).floor_mod(prime), "abs_diff")
  check(a.add(b).checked_sub(b) == a, "checked_sub")
  check(remainder(a.mul(b)) == x * y % prime, "mul")
  check(remainder(a.mul(Number.from_u64(32_767))) == x * 32_767 % prime, "mul by a small factor")

  value = a.to_big()
  check(value.div_rem(Nat.from_u64(prime))?.remainder == Nat.from_u64(u64(x)), "to_big")
  check(Number.from_big(value) == a, "from_big")
  check("{a}" == value.decimal(), "text")
  check(Number.parse_decimal("{a}") == a, "parse_decimal")
}

fn check_game(a: Number, b: Number) {
  check(a.mul_phi().to_big() == times_phi(a.to_big()), "mul_phi")

  start = Position { first: a, second: b }
  move = start.winning_move() else panic("no move was suggested")
  end = start.after(move) else panic("the move isn't legal")
  (x, y) = (end.first.to_big(), end.second.to_big())
  difference = x.to_integer().sub(y.to_integer())
  check(times_phi(difference.magnitude) == if difference.negative { x } else { y }, "winning_move")
}

fn main() {
  var rng = random.new(1)
  pairs = [
    (full_length(edit rng, size), full_length(edit rng, size)),
    (repeating("10", size), Number.fibonacci(size + 1)),
    (Number.fibonacci(size), Number.from_u64(u64.max_value())),
  ]

  for (a, b) in pairs {
    check_arithmetic(a, b)
    check_game(a, b)
  }
}
