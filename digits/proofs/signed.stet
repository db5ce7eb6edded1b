// Why the signed form's terms are far apart: each is the only one that can reach what's left.
part of signed

// The most that a form can be worth if its first index is this one. The least is one more than
// reach(index - 1).
spec fn reach(index: Int) -> Int {
  decreases index
  claim result >= 0

  if index < 2 { 0 } else { nth_fibonacci(index) + reach(index - 4) }
}

proof fn reaches_meet(index: Int) {
  require index >= 1
  decreases index
  claim nth_fibonacci(index) == reach(index - 1) + reach(index - 3) + 1

  if index > 4 { reaches_meet(index - 4) }
}

proof fn reach_grows(low: Int, high: Int) {
  decreases high - low
  claim if low <= high { reach(low) <= reach(high) }

  if low < high {
    reach_grows(low, high - 1)
    if high >= 2 { reaches_meet(high) }
  }
}

// Whether a form that's worth `left` has to begin with this term.
spec fn begins_with(left: Int, term: Term) -> Bool {
  term.count is 1 | -1
    and term.index >= 2
    and reach(term.index - 1) < (if term.count == 1 { left } else { -left }) <= reach(term.index)
}

// Whether what's left is so small that its first term will be far from the form's last.
spec fn has_room(form: [Term], left: Int) -> Bool {
  last = form.last() else return true
  -reach(last.index - 3) <= (if last.count == 1 { left } else { -left }) <= reach(last.index - 4)
}

// The form and what's left add up to the number, and can be joined.
spec fn is_begun(form: [Term], left: Int, number: Int) -> Bool {
  opaque
  is_far_apart(form) and has_room(form, left) and terms.total(form) + left == number
}

proof fn term_is_added(form: [Term], left: Int, number: Int, term: Term) {
  require is_begun(form, left, number), begins_with(left, term)

  spec worth = if term.count == 1 { nth_fibonacci(term.index) } else { -nth_fibonacci(term.index) }
  claim is_begun(form + [term], left - worth, number)

  reaches_meet(term.index)
  if form.last() is some(last) { reach_grows(last.index - 3, term.index - 1) }
}

// How far a one in this place is above the digits below it.
spec fn excess_at(digits: [u64], place: Int) -> Int {
  nth_fibonacci(place + 2) - words.value_below(digits, place)
}

// Whether the digits below this place are worth more than 1000 1000 1000.
spec fn is_above_pattern(digits: [u64], place: Int) -> Bool {
  words.value_below(digits, place) > reach(place + 1)
}

proof fn pattern_is_compared(digits: [u64], place: Int) {
  require words.has_no_neighbors(digits)
  claim not (words.has_digit(digits, place - 1) and words.has_digit(digits, place - 2))
  claim is_above_pattern(digits, place)
    == (words.has_digit(digits, place - 1)
      and (words.has_digit(digits, place - 3)
        or words.has_digit(digits, place - 4)
        or is_above_pattern(digits, place - 4)))

  if place >= 1 { words.value_below_is_small(digits, place - 1) }
  if place >= 3 { reaches_meet(place - 2) }
  unfold words.value_below(digits, place) 4
}

// The run's answer is right for each one that it covers below this place.
spec fn Run.is_right(self, digits: [u64], limit: Int) -> Bool {
  every place in @end..=limit {
    not words.has_digit(digits, place - 1) or is_above_pattern(digits, place) == @is_above
  }
}

// What's left is the digits from a one at `top` down.
proof fn next_is_added(digits: [u64], top: Int, is_up: Bool) {
  require words.has_no_neighbors(digits), words.has_digit(digits, top)
  require top < 1 << 62, is_up == is_above_pattern(digits, top + 1)

  spec index = if is_up { top + 3 } else { top + 2 }
  claim begins_with(words.value_below(digits, top + 1), Term { count: 1, index })

  words.value_below_is_small(digits, top + 1)
  reaches_meet(top + 2)
}

// The excess is F(place + 4), less the digits below `place`.
proof fn next_is_taken(digits: [u64], place: Int, is_up: Bool) {
  require words.has_no_neighbors(digits), lowest_place <= place < 1 << 62
  require is_up == is_above_pattern(digits, place)

  spec left = words.value_below(digits, place) - nth_fibonacci(place + 4)
  spec index = max(if is_up { place + 3 } else { place + 4 }, 2)
  claim begins_with(left, Term { count: -1, index })
  claim left + nth_fibonacci(index)
    == if is_up { -excess_at(digits, place) } else { words.value_below(digits, place) }
  claim not is_up or place >= 1

  reaches_meet(place + 4)
  if is_up { words.value_below_is_small(digits, place) }
}
