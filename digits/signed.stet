// Writes a number in its signed form, which is also called the far-difference form.
//
// The most that such a form can be worth, if it begins with F(n), is F(n) + F(n - 4) + F(n - 8) and
// so on, whose digits are 1000 1000 1000. So digits that begin with F(n) are *rounded up* to
// F(n + 1) just if they're above that pattern. Then the form has an *excess*, and its next terms
// take that back.
//
// Here is how 106 = 89 + 13 + 3 + 1, or 1000100101, becomes 144 - 34 - 5 + 1.
//
//     still to write    the digits left       against the pattern    so the term is
//     106               1000100101 = 106      above 1000100010       +144, and not +89
//     -38 = 17 - 55         100101 = 17       above 100010           -34, and not -55
//      -4 = 1 - 5                1 = 1        not above 1            -5
//       1                        1 = 1        not above 1            +1
import ../proofs/strings { nth_fibonacci }
import ./terms { Term }
import ./words

part proofs/signed

// The highest term is first.
pub fn form_of(digits: [u64]) -> List<Term> {
  spec number = words.value(digits)
  proved require words.has_no_neighbors(digits)
  claim is_far_apart(result), terms.total(result) == number
  claim never panics

  // What's left to write is the digits below `place`.
  var found = List<Term>(), place = 64 * digits.size
  var run = Run { end: place + 1, is_above: false }
  proof words.all_are_below(digits, place)
  while words.one_below(digits, place) is some(top) {
    // The terms so far and the digits below `place` add up to the number.
    invariant is_begun(found, words.value_below(digits, place), number)
    invariant lowest_place <= place <= 64 * digits.size, run.is_right(digits, place)
    decreases place - lowest_place

    is_up = run.rounds_up(digits, top + 1)
    term = Term { count: 1, index: if is_up { top + 3 } else { top + 2 } }

    // No other term could begin what's left, so this one is far from the last.
    proof {
      words.zeros_add_nothing(digits, top + 1, place)
      next_is_added(digits, top, is_up)
      term_is_added(found, words.value_below(digits, place), number, term)
    }

    found.push(term)
    place = if is_up { take_back_excess(edit found, edit run, digits, top + 1) } else { top }
  }

  proof words.zeros_add_nothing(digits, min(place, 0), place)
  found
}

// Digits are read as if they went on with zeros below place 0, so that the last terms need no case
// of their own. The furthest that goes is for an excess of 1, such as 4 = 5 - 1 has. That's F(1), a
// one in place -1, and it's taken back after the two places below it have been read.
const lowest_place = -3

// The last term has put a one in place `start`, where only the digits below it were wanted. This
// writes negative terms until no excess is left, and returns the place below which the digits are
// still to be written.
inline fn take_back_excess(
  edit found: List<Term>,
  edit run: Run,
  digits: [u64],
  start: Int,
) -> Int {
  spec number = words.value(digits)
  proved require words.has_no_neighbors(digits), 1 <= start <= 64 * digits.size
  proved require is_begun(found, -excess_at(digits, start), number), run.is_right(digits, start)
  claim lowest_place <= result < start, run.is_right(digits, result)
  claim is_begun(found, words.value_below(digits, result), number)
  claim never panics

  // The excess is a one in `place`, less the digits below it.
  var place = start
  loop {
    // The terms so far, less the excess, are the number.
    invariant is_begun(found, -excess_at(digits, place), number)
    decreases place

    spec excess = excess_at(digits, place)
    place = place_of_rest(digits, place)

    // Taking all of F(place + 4) leaves just the digits below. If those round up, F(place + 3) is
    // taken instead, which leaves F(place + 2), or a one in this place, still in excess. The form
    // may not use F(1), so a last term of 1 is written as F(2), which is equal.
    is_up = run.rounds_up(digits, place)
    term = Term { count: -1, index: max(if is_up { place + 3 } else { place + 4 }, 2) }
    proof {
      next_is_taken(digits, place, is_up)
      term_is_added(found, -excess, number, term)
    }

    found.push(term)
    if not is_up { return place }
  }
}

// Reads down from an excess at `start`, to the place where that same excess is F(place + 4) less
// the digits below. So 38 is 144 - 106 at place 10, and 55 - 17 at place 6.
inline fn place_of_rest(digits: [u64], start: Int) -> Int {
  proved require words.has_no_neighbors(digits), 1 <= start <= 64 * digits.size
  claim lowest_place <= result < start
  claim nth_fibonacci(result + 4) - words.value_below(digits, result) == excess_at(digits, start)
  claim never panics

  // 100 less 10 is 1, so each 10 at the top only moves the excess's one down two places.
  var place = start
  while words.is_one(digits, place - 1) {
    invariant -1 <= place <= start, excess_at(digits, place) == excess_at(digits, start)

    place -= 2
  }

  // What follows is 100 less 00, or 1000 less 010. Either leaves 100 above the digits after those.
  proof pattern_is_compared(digits, place - 1)
  if words.is_one(digits, place - 2) { place - 3 } else { place - 2 }
}

// The last stretch of 1000 1000 1000 that was compared. Each of its ones has the same answer, and
// comparing again for each would take quadratic time.
type Run { end: Int, is_above: Bool }

// Whether the digits below this place are above 1000 1000 1000. The place never rises between
// calls.
fn Run.rounds_up(edit self, digits: [u64], place: Int) -> Bool {
  proved require words.has_no_neighbors(digits), @is_right(digits, place), place >= lowest_place
  claim result == is_above_pattern(digits, place), @is_right(digits, place)
  claim not result or place >= 1
  claim never panics

  if not words.is_one(digits, place - 1) { return false }
  if place < @end {
    @end = place
    while begins_with_1000(digits, @end) {
      invariant is_above_pattern(digits, @end) == is_above_pattern(digits, place)
      invariant Run { end: @end, is_above: is_above_pattern(digits, place) }.is_right(digits, place)

      proof pattern_is_compared(digits, @end)
      @end -= 4
    }

    proof pattern_is_compared(digits, @end)
    @is_above = words.is_one(digits, @end - 1)
  }

  @is_above
}

// The digit after a one is always a zero.
fn begins_with_1000(digits: [u64], place: Int) -> Bool {
  words.is_one(digits, place - 1)
    and not words.is_one(digits, place - 3)
    and not words.is_one(digits, place - 4)
}

// Whether each count is 1 or -1, and the indexes stop at 2 or above. They have to fall by 4 or more
// between terms of one sign, and by 3 or more between others.
pub spec fn is_far_apart(form: [Term]) -> Bool {
  (every term in form { term.count is 1 | -1 and term.index >= 2 }) and every i in 1..form.size {
    form[i - 1].index - form[i].index >= if form[i - 1].count == form[i].count { 4 } else { 3 }
  }
}
