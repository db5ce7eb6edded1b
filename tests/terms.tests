import big { Integer }
import random
import zeckendorf { Number, Term }
import ../support/model
import ../support/samples { number_of, written }

// Each pair is a count and an index.
fn total_of(pairs: [(Int, Int)]) -> Number? {
  Number.from_terms(pairs.map(((count, index)) => Term { count, index }))
}

// Of a list and its opposite, one is refused unless both are zero.
fn check(terms: [Term]) {
  var total = Integer.from_int(0)
  for term in terms {
    total = total.add(model.fibonacci(term.index).mul_int(term.count))
  }

  expect Number.from_terms(terms) == if total.negative { none } else { number_of(total.magnitude) }

  // The least count has no opposite, so -c is written as (-1 - c) + 1.
  opposite = terms.map(term => Term { ..term, count: -1 - term.count })
    + terms.map(term => Term { ..term, count: 1 })
  expect Number.from_terms(opposite)
    == if total.sign() > 0 { none } else { number_of(total.magnitude) }
}

test "terms may repeat, be neighbors and come in any order" {
  number = total_of([(1, 9), (2, 4), (7, 0), (1, 10), (1, 1), (1, 4)])
  expect number?.to_u64() == 99 and number?.digits() == "1000010010"
}

test "only the final total may not be negative" {
  expect total_of([(-1, 12), (1, 13)]) == Number.from_u64(89)
  expect total_of([(1, 5), (-1, 4), (-1, 3)]) == Number.zero()
  expect total_of([]) == Number.zero()
  expect total_of([(1, 4), (-1, 5)]) is none
}

test "an index may be negative" {
  expect total_of([(1, -7), (-1, -8)]) == Number.from_u64(34)
  expect total_of([(1, -8)]) is none
}

test "an index's counts may add up to more than 64 bits hold" {
  (most, least) = (Int.max_value(), Int.min_value())
  expect total_of([(most, 3), (most, 3), (most, 3), (least, -2)])
    == Number.parse_decimal("64563604257983430650")
  check(List.filled(1_000, Term { count: each(most, least), index: each(-64, -1, 2, 65) }))
}

test "one term is right at each index, for the smallest and the largest counts" {
  count = each(0, 1, 2, Int.max_value(), Int.min_value())
  for index in -132..=132 { check([Term { count, index }]) }
}

test "a total matches ordinary integers" (seed: u64) {
  var rng = random.new(seed), terms = List<Term>()
  (reach, shift) = (rng.between(0, 200), rng.below(64))
  for _ in 0..rng.below(40) {
    count = Int.wrap(rng.next()) >> shift
    terms.push(Term { count, index: rng.between(-reach, reach) })
  }

  check(terms)
}

test "the last unit decides whether large terms that cancel are refused" {
  count = each(1, 1_000, Int.max_value())
  for index in 60..135 {
    nothing = [(count, index), (-count, index - 1), (-count, index - 2)]
    expect total_of(nothing + [(5, 2)]) == Number.from_u64(5)
    expect total_of(nothing) == Number.zero()
    expect total_of(nothing + [(-1, 2)]) is none
  }
}

test "an index whose counts cancel needs no memory, however large it is" {
  index = each(Int.max_value(), Int.min_value())
  expect total_of([(0, index), (1, 4)]) == written("100")
  expect total_of([(7, index), (1, 4), (-7, index)]) == written("100")
}
