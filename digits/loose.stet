// Repairs digits that may be far larger than one, by a fixed number of ordinary sums.
//
// The digits' lowest bits make one string of zeros and ones, their next bits make another, and so
// on. Each such string is a *plane*, and is worth twice as much as the one before. A sum's second
// number may have neighboring ones, so the total takes two sums for each plane, from the top: one
// to double what's there, and one to add the plane. Only one plane is held at a time.
import ../proofs/strings
import ./carry
import ./symbols
import ./terms { Term }
import ./words

part proofs/loose

// The digit in a place that's worth F(place + 2).
type Digit { place: Int, count: i128 }

// Returns the words of two numbers, where the terms' total is the first minus the second.
pub fn of_terms(given: [Term]) -> (List<u64>, List<u64>) {
  claim strings.is_spaced(words.string(result.0)), strings.is_spaced(words.string(result.1))
  claim words.value(result.0) - words.value(result.1) == terms.total(given)
  claim never panics

  (added, subtracted) = gathered(given)
  (repaired(added), repaired(subtracted))
}

// Adds up the counts in each place. Returns the positive digits, and the sizes of the negative
// ones, each with the lowest place first.
fn gathered(given: [Term]) -> (List<Digit>, List<Digit>) {
  claim is_gathered(result.0), is_gathered(result.1)
  claim worth(result.0) - worth(result.1) == terms.total(given)
  claim never panics

  // This is a radix sort, so its time is linear.
  var sorted = copy given
  sorted.sort_by_int(term => place_of(term))

  var added = List<Digit>(), subtracted = List<Digit>(), count: i128 = 0
  for at, term in sorted {
    invariant -(at << 63) <= count <= at << 63, at < sorted.size or count == 0
    invariant is_gathered(added), is_gathered(subtracted)
    invariant at == sorted.size or every digit in added { digit.place < place_of(sorted[at]) }
    invariant at == sorted.size or every digit in subtracted { digit.place < place_of(sorted[at]) }
    invariant terms.total(sorted[..at])
      == worth(added)
        - worth(subtracted)
        + if at < sorted.size { count * strings.nth_fibonacci(place_of(sorted[at]) + 2) } else { 0 }

    proof term_is_placed(term)
    place = place_of(term)
    count += count_in_place(term)
    if at + 1 < sorted.size and place_of(sorted[at + 1]) == place { continue }
    if count > 0 { added.push(Digit { place, count }) }
    if count < 0 { subtracted.push(Digit { place, count: -count }) }
    count = 0
  }

  (added, subtracted)
}

// F(0) and F(1) have no places of their own, so they share that of F(2).
fn place_of(term: Term) -> Int {
  if term.index > 2 { term.index - 2 } else if term.index < -2 { -2 - term.index } else { 0 }
}

fn count_in_place(term: Term) -> i128 {
  if term.index == 0 { return 0 }
  if term.index < 0 and term.index % 2 == 0 { -i128(term.count) } else { term.count }
}

fn repaired(digits: [Digit]) -> List<u64> {
  proved require is_gathered(digits)
  claim strings.is_number(words.string(result), worth(digits))
  claim never panics

  var width = 0
  for at, digit in digits {
    invariant 0 <= width <= 127, every i in 0..at { digits[i].count >> width == 0 }

    while digit.count >> width > 0 { width += 1 }
  }

  var total = List<u64>()
  for bit in reverse 0..width {
    invariant strings.is_number(words.string(total), worth_from(digits, bit))

    proof plane_is_next(digits, bit)
    add_plane(edit total, plane_of(digits, bit))
  }

  total
}

// A plane ends at its highest one, so a large count in a low place makes only short ones.
fn plane_of(digits: [Digit], bit: Int) -> List<u64> {
  proved require is_gathered(digits), 0 <= bit < 127
  claim words.value(result) == worth_of_plane(digits, bit)
  claim never panics

  top = digits.find_last_where(digit => (digit.count >> bit) & 1 == 1) else return []
  var plane = List.filled(digits[top].place / 64 + 1, u64(0))
  proof words.zeros_from(plane, 0)
  for at, digit in digits[..top + 1] {
    invariant words.value(plane) == worth_of_plane(digits[..at], bit)
    invariant every place in 0..64 * plane.size {
      if words.has_digit(plane, place) { at > 0 and place <= digits[at - 1].place }
    }

    spec before = plane
    plane[digit.place / 64] |= u64((digit.count >> bit) & 1) << (digit.place % 64)
    proof words.one_is_added(before, plane, digit.place, (digit.count >> bit) & 1 == 1)
  }

  plane
}

// Returns the words of the number that some digits from 0 to 9 are worth, the highest digit first.
pub fn of_text(text: [u8]) -> List<u64> {
  proved require is_digits(text)
  claim strings.is_number(words.string(result), value(text))
  claim never panics

  var total = List<u64>()
  for bit in reverse 0..4 {
    invariant strings.is_number(words.string(total), text_from(text, bit, text.size))

    plane = symbols.read_words(text.map(symbol => '0' | (((symbol - '0') >> bit) & 1))) else never
    proof text_plane_is_next(text, plane, bit, text.size)
    proof words.all_are_below(plane, text.size)
    add_plane(edit total, plane)
  }

  total
}

// Doubles the total, and adds the plane.
fn add_plane(edit total: List<u64>, plane: [u64]) {
  proved require strings.is_spaced(words.string(total))
  claim strings.is_number(words.string(total), 2 * words.value(old total) + words.value(plane))
  claim never panics

  total = carry.sum(total, total)
  spec doubled = total
  total.grow_to(plane.size, 0)
  proof words.same_words_from(doubled, total, 0)
  total = carry.sum(total, plane)
  words.trim(edit total)
}

// Whether each symbol is a loose digit, which may be from 0 to 9.
pub spec fn is_digits(text: [u8]) -> Bool {
  every symbol in text { symbol is '0'..='9' }
}

// What a text of digits is worth. Its last digit counts F(2), the one before that F(3), and so on.
pub spec fn value(text: [u8]) -> Int {
  range_list(0, text.size).sum(place => digit_at(text, place) * strings.nth_fibonacci(place + 2))
}

pub spec fn digit_at(text: [u8], place: Int) -> Int {
  if 0 <= place < text.size { Int(text[text.size - 1 - place]) - Int('0') } else { 0 }
}
