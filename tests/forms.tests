import random
import zeckendorf { Number, Term }
import ./model
import ./samples { drawn, patterns, value_of, written }

fn plus(index: Int) -> Term { Term { count: 1, index } }

// Runs a check on every small number, and on long ones with each of the tests' patterns. Those end
// in each way, since the last digits can decide the first term of a form.
fn check_many(check: fn(Number)) {
  for value in 0..1_000 { check(Number.from_u64(u64(value))) }
  for pattern in patterns {
    for size in 120..135 {
      for ending in ["", "01", "001", "010"] {
        check(written(pattern.repeat(size)[..size] + ending))
      }
    }
  }
}

test "the usual form has a term for each one" {
  expect Number.from_u64(100).terms() == [plus(11), plus(6), plus(4)]
  expect Number.from_u64(4).terms() == [plus(4), plus(2)]
  expect Number.from_u64(8).terms() == [plus(6)]
  expect Number.zero().terms().is_empty()
  expect Number.from_u64(100).term_count() == 3 and Number.zero().term_count() == 0
}

fn check_usual(number: Number) {
  digits = number.digits()
  var expected = List<Term>()
  for at, symbol in digits.bytes {
    if symbol == '1' { expected.push(plus(digits.size + 1 - at)) }
  }

  expect number.terms() == expected and number.term_count() == expected.size
  expect Number.from_terms(expected) == number
}

test "the usual form matches the digits, and reads back" { check_many(check_usual) }

test "so does that of a long number" (seed: u64) {
  var rng = random.new(seed)
  check_usual(drawn(edit rng, 600))
}

test "the lazy form has no neighboring zeros" {
  expect Number.from_u64(100).lazy_digits() == "101101111"
  expect Number.from_u64(4).lazy_digits() == "101"
  expect Number.from_u64(8).lazy_digits() == "1011"
  expect Number.zero().lazy_digits() == "0"
}

fn check_lazy(number: Number) {
  text = number.lazy_digits()
  expect text.bytes.all(symbol => symbol is '0' | '1') and not text.contains("00")
  expect text.starts_with("1") or text == "0"
  expect model.value_of(text) == value_of(number)
  expect Number.parse_loose_digits(text) == number
}

test "the lazy form keeps its rule, and reads back" { check_many(check_lazy) }

test "so does the lazy form of a long number" (seed: u64) {
  var rng = random.new(seed)
  check_lazy(drawn(edit rng, 600))
}

test "the least and the greatest lazy forms of each length are written as they were read" {
  pattern = each("10", "1")
  for size in 1..200 {
    text = pattern.repeat(size)[..size]
    expect Number.parse_loose_digits(text)?.lazy_digits() == text
  }
}
