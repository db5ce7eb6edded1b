// A number as a sum of Fibonacci numbers, which may have repeats, neighbors and minus signs.
import ../proofs/strings

// This is worth count times F(index). Either may be negative.
pub data Term { count: Int, index: Int }

// What the terms are worth, for use in claims.
pub spec fn total(terms: [Term]) -> Int { terms.sum(term => term.count * fibonacci(term.index)) }

// F(-n) is F(n) for odd n, and -F(n) for even n.
pub spec fn fibonacci(index: Int) -> Int {
  size = strings.nth_fibonacci(index.abs())
  if index < 0 and index % 2 == 0 { -size } else { size }
}
