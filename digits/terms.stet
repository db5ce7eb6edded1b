// A number as a sum of Fibonacci numbers, which may have repeats, neighbors and minus signs.
import ../proofs/strings
import ./words

// This is worth count times F(index). Either may be negative.
pub data Term { count: Int, index: Int }

// Returns a term for each one in the digits, the highest first.
pub fn usual(digits: [u64]) -> List<Term> {
  proved require words.has_no_neighbors(digits)
  claim is_usual(result), total(result) == words.value(digits)
  claim result.size == words.ones_below(digits, 64 * digits.size)
  claim never panics

  var found = List<Term>(), place = 64 * digits.size
  found.reserve_exact(count(digits))
  proof words.all_are_below(digits, place)
  while words.one_below(digits, place) is some(next) {
    invariant 0 <= place <= 64 * digits.size, is_usual(found)
    invariant if found.last() is some(last) {
      last.index == place + 2 and words.has_digit(digits, place)
    }

    invariant total(found) + words.value_below(digits, place) == words.value(digits)
    invariant found.size + words.ones_below(digits, place)
      == words.ones_below(digits, 64 * digits.size)

    proof {
      words.zeros_add_nothing(digits, next + 1, place)
      words.zeros_are_not_counted(digits, next + 1, place)
    }

    found.push(Term { count: 1, index: next + 2 })
    place = next
  }

  proof words.zeros_add_nothing(digits, 0, place)
  proof words.zeros_are_not_counted(digits, 0, place)
  found
}

// Returns how many terms `usual` would give.
pub fn count(digits: [u64]) -> Int {
  claim result == words.ones_below(digits, 64 * digits.size)
  claim never panics

  var ones = 0
  for i, word in digits {
    // The words below this one have been counted.
    invariant ones == words.ones_below(digits, 64 * i)

    proof words.word_is_counted(digits, i, 0)
    ones += word.count_ones()
  }

  ones
}

// Whether each count is 1, and the indexes fall by 2 or more, and stop at 2 or above.
pub spec fn is_usual(terms: [Term]) -> Bool {
  (every term in terms { term.count == 1 and term.index >= 2 })
    and every i in 1..terms.size { terms[i - 1].index - terms[i].index >= 2 }
}

// What the terms are worth, for use in claims.
pub spec fn total(terms: [Term]) -> Int { terms.sum(term => term.count * fibonacci(term.index)) }

// F(-n) is F(n) for odd n, and -F(n) for even n.
pub spec fn fibonacci(index: Int) -> Int {
  size = strings.nth_fibonacci(index.abs())
  if index < 0 and index % 2 == 0 { -size } else { size }
}
