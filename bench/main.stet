// Times each operation at several sizes. Build it first, since an unoptimized run is far slower.
import random
import zeckendorf { Number, Term }
import extra/timing
import ../support/samples { full_length, written }
import ../wythoff { Position }

fn time_operations(edit rng: random.Rng, size: Size) -> timing.Report {
  numbers = List.filled_by(8, _ => (full_length(edit rng, size), full_length(edit rng, size)))
  pairs = timing.inputs(numbers)
  values = timing.inputs(numbers.map(((a, _)) => a.to_big()))
  decimals = timing.inputs(numbers.map(((a, _)) => "{a}"))
  positions = timing.inputs(numbers.map(((first, second)) => Position { first, second }))
  loose = timing.inputs([List.filled_by(size, _ => "{rng.below(10)}").join("")])
  ones = timing.inputs([List.filled_by(size, i => Term { count: 1, index: i + 1 })])
  large = timing.inputs([
    List.filled_by(size, _ => Term {
      count: Int.wrap(rng.next()),
      index: rng.between(-size, size),
    }),
  ])

  ten = Number.from_u64(10)

  // In this sum, one carry runs from the top digit to the last.
  long_carry = timing.inputs([(written("10".repeat(size / 2)), Number.fibonacci(size + 1))])

  timing.run(timing.Options { time_per_case: 200ms, rounds: 9 }, (edit bench) => {
    bench.time("add", pairs, ((a, b)) => a.add(b))
    bench.time("add, long carry", long_carry, ((a, b)) => a.add(b))
    bench.time("abs_diff", pairs, ((a, b)) => a.abs_diff(b))
    bench.time("mul by 10", pairs, ((a, _)) => a.mul(ten))
    bench.time("mul", pairs, ((a, b)) => a.mul(b))
    bench.time("to_big", pairs, ((a, _)) => a.to_big())
    bench.time("from_big", values, value => Number.from_big(value))
    bench.time("to decimal", pairs, ((a, _)) => "{a}")
    bench.time("parse_decimal", decimals, text => Number.parse_decimal(text))
    bench.time("from_terms, ones", ones, terms => Number.from_terms(terms))
    bench.time("from_terms, large", large, terms => Number.from_terms(terms))
    bench.time("parse_loose_digits", loose, text => Number.parse_loose_digits(text))
    bench.time("terms", pairs, ((a, _)) => a.terms())
    bench.time("lazy_digits", pairs, ((a, _)) => a.lazy_digits())
    bench.time("signed_terms", pairs, ((a, _)) => a.signed_terms())
    bench.time("join", pairs, ((a, b)) => a.join(b))
    bench.time("mul_phi", pairs, ((a, _)) => a.mul_phi())
    bench.time("winning_move", positions, position => position.winning_move())
    bench.time("winning_moves", positions, position => position.winning_moves())
    bench.time("is_losing", positions, position => position.is_losing())
  })
}

fn main() {
  var rng = random.new(1)
  for size in [5, 40, 200, 1_000, 30_000, 1_000_000] {
    Console.print("{size.with_commas()} digits")
    Console.print(time_operations(edit rng, size).text())
  }
}
