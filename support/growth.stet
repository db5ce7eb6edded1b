// The calls whose work and memory test/linear_growth.sh counts.
import zeckendorf { Number, Term }

pub type Call = from_terms | parse_loose_digits | terms | term_count | lazy_digits | signed_terms

// These make long carries, or leave a form undecided until the last digit.
const patterns: List<Text> = ["0", "1", "2", "9", "10", "100", "1000"]

// Makes a call on about `size` digits or terms, and returns whether it had an answer.
pub fn attempt(call: Call, pattern: Size, size: Size) -> Bool {
  text = "1" + patterns[pattern].repeat(size / patterns[pattern].size) + "1"
  number = Number.parse_loose_digits(text) else return false
  match call {
    :from_terms => {
      // The indexes have alternate signs, and the counts have 40 bits.
      terms = List.filled_by(text.size, at => Term {
        count: Int(text[at] - '0') * 0x12_3456_789b,
        index: (text.size - at) * (1 - at % 2 * 2),
      })

      Number.from_terms(terms + [Term { count: 1, index: size + 100 }]) is not none
    }
    :parse_loose_digits => true
    :terms => number.terms().size > 0
    :term_count => number.term_count() > 0
    :lazy_digits => number.lazy_digits().size > 0
    :signed_terms => number.signed_terms().size > 0
  }
}

// Reads a few terms near this index, and writes the two lists of their total.
pub fn few_terms(count: Int, index: Size) -> Bool {
  terms = [
    Term { count, index },
    Term { count: -count, index: index - 1 },
    Term { count, index: 2 },
  ]
  number = Number.from_terms(terms) else return false
  number.terms().size >= number.signed_terms().size
}

// Joins two numbers of `size` words, which all have these digits. Reading them from text would take
// far more work than the join.
pub fn join_words(word: u64, size: Size) -> Bool {
  number = Number.from_words(List.filled(size, word)) else return false
  number.join(number).digit_count() >= 2 * number.digit_count()
}
