// Reads a million terms and a million loose digits, writes their forms, and reads a few terms whose
// indexes are near 100 million.
import random
import zeckendorf { Number, Term }
import ../support/checks { check, prime, remainder, remainder_of_digits }

const size = 1_000_000

fn term(count: Int, index: Int) -> Term { Term { count, index } }

fn total_of(terms: [Term]) -> Number { Number.from_terms(terms) else panic("terms were refused") }

fn check_forms(number: Number) {
  usual = number.terms()
  check(total_of(usual) == number and usual.size == number.term_count(), "terms")
  check(total_of(number.signed_terms()) == number, "signed_terms")
  lazy = number.lazy_digits()
  check(Number.parse_loose_digits(lazy) == number and not lazy.contains("00"), "lazy_digits")
}

fn check_first_million() {
  number = total_of(List.filled_by(size, i => term(1, i + 1)))
  check(number.digits() == "10".repeat(size / 2), "from_terms")
  check(number.term_count() == size / 2, "term_count")
  check(number.signed_terms() == [term(1, size + 2), term(-1, 2)], "signed_terms")
  check(number.abs_diff(Number.from_u64(1)).lazy_digits() == "1".repeat(size - 1), "lazy_digits")
  check_forms(number)
}

fn check_far_terms() {
  far = 100_000_000
  nothing = [term(1, far), term(-1, far - 1), term(-1, far - 2)]
  check(Number.from_terms(nothing + [term(5, 2)]) == Number.from_u64(5), "from_terms")
  check(Number.from_terms(nothing + [term(-1, 2)]) is none, "from_terms")

  apart = [term(1, far), term(-1, far - 3), term(1, 2)]
  check(total_of(apart).signed_terms() == apart, "signed_terms")
}

fn check_random_terms(edit rng: random.Rng) {
  // weights[size + n] is F(n), modulo the prime. The last term keeps the total positive.
  top = size + 150
  var weights = List.filled(size + top + 1, 0)
  weights[size + 1] = 1
  for at in size + 2..weights.size { weights[at] = (weights[at - 1] + weights[at - 2]) % prime }
  for at in reverse 0..size {
    weights[at] = (weights[at + 2] - weights[at + 1]).floor_mod(prime)
  }

  var terms = List.filled_by(size, _ => term(Int.wrap(rng.next()), rng.between(-size, size)))
  terms.push(term(1, top))
  expected = terms.sum(it => it.count.floor_mod(prime) * weights[size + it.index] % prime) % prime
  number = total_of(terms)
  check(remainder(number) == expected, "from_terms")
  check_forms(number)
}

fn check_loose(text: Str) {
  number = Number.parse_loose_digits(text) else panic("digits were refused")
  check(remainder(number) == remainder_of_digits(text), "parse_loose_digits")
  check_forms(number)
}

fn main() {
  check_first_million()
  check_far_terms()

  var rng = random.new(1), text = ""
  check_random_terms(edit rng)
  for _ in 0..size { text.add_int(rng.below(10)) }
  check_loose(text)
  for pattern in ["9", "2", "100", "1000"] {
    check_loose(pattern.repeat(size / pattern.size) + "1")
  }
}
