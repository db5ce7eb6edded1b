// The two rewriting rules, applied plainly, for checking the tables against.

// There are extra places below the window, to catch a carry that would fall out of it.
pub const spare = 8

// Applies the two rules one at a time, until neither applies. The lowest column is first.
pub fn rewritten(take columns: [Int; 24]) -> Int {
  var at = 22
  while at >= 0 {
    if columns[at] >= 1 and columns[at + 1] >= 1 {
      columns[at] -= 1
      columns[at + 1] -= 1
      columns[at + 2] += 1
      at = min(at + 2, 22)
    } else if columns[at] >= 2 and columns[at - 1] == 0 {
      columns[at] -= 2
      columns[at + 1] += 1
      columns[at - 2] += 1
      at = min(at + 1, 22)
    } else {
      at -= 1
    }
  }

  var digits = 0
  for place, column in columns { digits += column << place }
  digits
}

// How the finished digits end. A carry into `under_11` digits would run up into a 11.
type Ending = zero | one | under_11 | zero_under_11 | clash

table followed(ending: Ending, is_one: Bool) -> Ending {
  :zero                  | true  => :one
  :one or :zero_under_11 | true  => :under_11
  :under_11              | false => :zero_under_11
  :under_11              | true  => :clash
  :clash                 | _     => :clash
  _                      | false => :zero
}

// Appends some digits, whose carry goes into the last one so far, and returns the new last one.
fn append(edit ending: Ending, last: Bool, digits: Int, count: Int) -> Bool {
  has_carry = digits >> count == 1
  expect not (last and has_carry)
  ending = followed(ending, last or has_carry)
  for place in reverse 1..count { ending = followed(ending, (digits >> place) & 1 == 1) }
  digits & 1 == 1
}

// Goes through every situation that the first pass can get into, on numbers of any length, starting
// from state 0. A step finishes `width` digits, and is given as those digits and its next state.
pub fn check_every_run(
  width: Int,
  steps_from: fn(Int) -> List<(Int, Int)>,
  finish: fn(Int, Int) -> u64,
) {
  var unexplored: List<(Int, Ending, Bool)> = [(0, :zero, false)], seen = Set.of(unexplored)
  while unexplored.pop() is some((state, ending, last)) {
    for extra in 0..=3 {
      var end = copy ending
      is_one = append(edit end, last, Int(finish(state, extra)), 4)
      expect followed(end, is_one) != :clash
    }

    for (digits, next) in steps_from(state) {
      var end = copy ending
      is_one = append(edit end, last, digits, width)
      if not seen.has((next, end, is_one)) {
        seen.add((next, end, is_one))
        unexplored.push((next, end, is_one))
      }
    }
  }
}
