// The two rewriting rules, applied plainly, for checking the tables against.

// There are extra places below the window, to catch a carry that would fall out of it.
pub const spare = 8

// Applies the two rules one at a time, until neither applies. The lowest column is first.
pub fn rewritten(take columns: [Int; 24]) -> Int {
  var at = 22
  while at >= 0 {
    if columns[at] >= 1 and columns[at + 1] >= 1 {
      columns[at] -= 1
      columns[at + 1] -= 1
      columns[at + 2] += 1
      at = min(at + 2, 22)
    } else if columns[at] >= 2 and columns[at - 1] == 0 {
      columns[at] -= 2
      columns[at + 1] += 1
      columns[at - 2] += 1
      at = min(at + 1, 22)
    } else {
      at -= 1
    }
  }

  var digits = 0
  for place, column in columns { digits += column << place }
  digits
}
