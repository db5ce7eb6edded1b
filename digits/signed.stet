// Writes a number in its signed form, which is also called the far-difference form.
//
// The most that such a form can be worth, if it begins with F(n), is F(n) + F(n - 4) + F(n - 8) and
// so on, whose digits are 1000 1000 1000. So digits that begin with F(n) are *rounded up* to
// F(n + 1) just if they're above that pattern. Then the form has overshot, and its next term takes
// some away.
import ../proofs/strings { nth_fibonacci }
import ./terms { Term }
import ./words

part proofs/signed

// The highest term is first.
pub fn form_of(digits: [u64]) -> List<Term> {
  proved require words.has_no_neighbors(digits)
  claim is_far_apart(result), terms.total(result) == words.value(digits)
  claim never panics

  // What's left to write is the digits below `place`, less a one in that place if it has overshot.
  var found = List<Term>(), place = 64 * digits.size, has_overshot = false
  var run = Run { end: place + 1, is_above: false }
  spec number = words.value(digits)
  proof words.all_are_below(digits, place)
  loop {
    invariant -3 <= place <= 64 * digits.size, not has_overshot or place >= 1
    invariant is_begun(found, left_at(digits, place, has_overshot), number)
    invariant run.is_right(digits, place)
    decreases (place + 3, if has_overshot { 0 } else { 1 })

    spec left = left_at(digits, place, has_overshot)
    if has_overshot {
      // 100 less 10 is 1, so each 10 at the top only moves the debt down two places.
      while words.is_one(digits, place - 1) {
        invariant -1 <= place <= 64 * digits.size, left_at(digits, place, true) == left

        proof pattern_is_compared(digits, place)
        place -= 2
      }

      // What's owed is 100 less 00, or 1000 less 010. Either is 100 at the place after those
      // digits. If the rest rounds up, just 10 is paid, and a one is still owed.
      proof pattern_is_compared(digits, place - 1)
      place -= if words.is_one(digits, place - 2) { 3 } else { 2 }
      prove left == words.value_below(digits, place) - nth_fibonacci(place + 4)
      has_overshot = run.rounds_up(digits, place)
      index = if has_overshot { place + 3 } else { place + 4 }
      proof next_is_taken(digits, place, has_overshot)
      proof term_is_added(found, left, number, Term { count: -1, index: max(index, 2) })

      // F(1) is written as F(2).
      found.push(Term { count: -1, index: max(index, 2) })
    } else {
      top = words.one_below(digits, place) else {
        proof words.zeros_add_nothing(digits, min(place, 0), place)
        return found
      }

      proof words.zeros_add_nothing(digits, top + 1, place)
      has_overshot = run.rounds_up(digits, top + 1)
      place = if has_overshot { top + 1 } else { top }

      // No other term could begin what's left, so this one is far from the last.
      proof next_is_added(digits, top, has_overshot)
      proof term_is_added(found, left, number, Term { count: 1, index: place + 2 })
      found.push(Term { count: 1, index: place + 2 })
    }
  }
}

// The last stretch of 1000 1000 1000 that was compared. Each of its ones has the same answer, and
// comparing again for each would take quadratic time.
type Run { end: Int, is_above: Bool }

// Whether the digits below this place are above 1000 1000 1000. The place never rises between
// calls.
fn Run.rounds_up(edit self, digits: [u64], place: Int) -> Bool {
  proved require words.has_no_neighbors(digits), @is_right(digits, place), place >= -3
  claim result == is_above_pattern(digits, place), @is_right(digits, place)
  claim never panics

  if not words.is_one(digits, place - 1) { return false }
  if place < @end {
    @end = place
    while begins_with_1000(digits, @end) {
      invariant is_above_pattern(digits, @end) == is_above_pattern(digits, place)
      invariant Run { end: @end, is_above: is_above_pattern(digits, place) }.is_right(digits, place)

      proof pattern_is_compared(digits, @end)
      @end -= 4
    }

    proof pattern_is_compared(digits, @end)
    @is_above = words.is_one(digits, @end - 1)
  }

  @is_above
}

// The digit after a one is always a zero.
fn begins_with_1000(digits: [u64], place: Int) -> Bool {
  words.is_one(digits, place - 1)
    and not words.is_one(digits, place - 3)
    and not words.is_one(digits, place - 4)
}

// Whether each count is 1 or -1, and the indexes stop at 2 or above. They have to fall by 4 or more
// between terms of one sign, and by 3 or more between others.
pub spec fn is_far_apart(form: [Term]) -> Bool {
  (every term in form { term.count is 1 | -1 and term.index >= 2 }) and every i in 1..form.size {
    form[i - 1].index - form[i].index >= if form[i - 1].count == form[i].count { 4 } else { 3 }
  }
}
