import big { Integer }
import random
import zeckendorf { Number, Term }
import ../support/model
import ../support/samples { drawn, number_of, patterns, value_of, written }

fn plus(index: Int) -> Term { Term { count: 1, index } }
fn minus(index: Int) -> Term { Term { count: -1, index } }

// Runs a check on every small number, and on long ones with each of the tests' patterns. Those end
// in each way, since the last digits can decide the first term of a form.
fn check_many(check: fn(Number)) {
  for value in 0..1_000 { check(Number.from_u64(u64(value))) }
  for pattern in patterns {
    for size in 120..135 {
      for ending in ["", "01", "001", "010"] {
        check(written(pattern.repeat(size)[..size] + ending))
      }
    }
  }
}

test "the usual form has a term for each one" {
  expect Number.from_u64(100).terms() == [plus(11), plus(6), plus(4)]
  expect Number.from_u64(4).terms() == [plus(4), plus(2)]
  expect Number.from_u64(8).terms() == [plus(6)]
  expect Number.zero().terms().is_empty()
  expect Number.from_u64(100).term_count() == 3 and Number.zero().term_count() == 0
}

fn check_usual(number: Number) {
  digits = number.digits()
  var expected = List<Term>()
  for at, symbol in digits.bytes {
    if symbol == '1' { expected.push(plus(digits.size + 1 - at)) }
  }

  expect number.terms() == expected and number.term_count() == expected.size
  expect Number.from_terms(expected) == number
}

test "the usual form matches the digits, and reads back" { check_many(check_usual) }

test "a long number's usual form matches its digits, and reads back" (seed: u64) {
  var rng = random.new(seed)
  check_usual(drawn(edit rng, 600))
}

test "the lazy form has no neighboring zeros" {
  expect Number.from_u64(100).lazy_digits() == "101101111"
  expect Number.from_u64(4).lazy_digits() == "101"
  expect Number.from_u64(8).lazy_digits() == "1011"
  expect Number.zero().lazy_digits() == "0"
}

fn check_lazy(number: Number) {
  text = number.lazy_digits()
  expect text.bytes.all(symbol => symbol is '0' | '1') and not text.contains("00")
  expect text.starts_with("1") or text == "0"
  expect model.value_of(text) == value_of(number)
  expect Number.parse_loose_digits(text) == number
}

test "the lazy form keeps its rule, and reads back" { check_many(check_lazy) }

test "a long number's lazy form keeps its rule, and reads back" (seed: u64) {
  var rng = random.new(seed)
  check_lazy(drawn(edit rng, 600))
}

test "the least and the greatest lazy forms of each length are written as they were read" {
  pattern = each("10", "1")
  for size in 1..200 {
    text = pattern.repeat(size)[..size]
    expect Number.parse_loose_digits(text)?.lazy_digits() == text
  }
}

test "the signed form may overshoot, and take some away" {
  expect Number.from_u64(100).signed_terms() == [plus(11), plus(7), minus(3)]
  expect Number.from_u64(106).signed_terms() == [plus(12), minus(9), minus(5), plus(2)]
  expect Number.from_u64(4).signed_terms() == [plus(5), minus(2)]
  expect Number.from_u64(8).signed_terms() == [plus(6)]
  expect Number.zero().signed_terms().is_empty()
}

fn check_signed(number: Number) {
  form = number.signed_terms()
  for at, term in form {
    expect term.count.abs() == 1 and term.index >= 2
    if at > 0 {
      before = form[at - 1]
      expect before.index - term.index >= if before.count == term.count { 4 } else { 3 }
    }
  }

  expect Number.from_terms(form) == number
}

test "the signed form keeps its rule, and reads back" { check_many(check_signed) }

test "a long number's signed form keeps its rule, and reads back" (seed: u64) {
  var rng = random.new(seed)
  check_signed(drawn(edit rng, 600))
}

// Terms that are as close as they may be put a number on the edge between two first terms.
test "any list that keeps the rule is the signed form of its total" (seed: u64) {
  var rng = random.new(seed), form = List<Term>(), total = Integer.from_int(0)
  var count = 1, index = rng.between(2, 300)
  (turns, skips) = (rng.float(), rng.float() * 0.2)
  while index >= 2 {
    form.push(Term { count, index })
    total = total.add(model.fibonacci(index).mul_int(count))
    is_turning = rng.chance(turns)
    if is_turning { count = -count }
    index -= if is_turning { 3 } else { 4 }
    if rng.chance(skips) { index -= rng.between(1, 5) }
  }

  expect number_of(total.magnitude).signed_terms() == form
}

test "no sum with signs has fewer terms" {
  // This finds the shortest sums by trying every one, with repeats, and terms up to F(19) = 4,181.
  steps = List.filled_by(18, i => model.fibonacci(i + 2).to_int() else panic("it's small"))
  var fewest = Map.of_pairs([(0, 0)]), newest: List<Int> = [0]
  for size in 1..=6 {
    for total in replace(edit newest, []) {
      for next in steps.flat_map(step => [total + step, total - step]) {
        if fewest.has(next) { continue }
        fewest[next] = size
        newest.push(next)
      }
    }
  }

  for value in 0..=1_500 {
    expect fewest.get(value) == Number.from_u64(u64(value)).signed_terms().size
  }
}
