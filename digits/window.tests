// There are extra places below the window, to catch a carry that would fall out of it.
const spare = 8

// Applies the two rules one at a time, until neither applies. The lowest column is first.
fn rewritten(take columns: [Int; 24]) -> Int {
  var at = 22
  while at >= 0 {
    if columns[at] >= 1 and columns[at + 1] >= 1 {
      columns[at] -= 1
      columns[at + 1] -= 1
      columns[at + 2] += 1
      at = min(at + 2, 22)
    } else if columns[at] >= 2 and columns[at - 1] == 0 {
      columns[at] -= 2
      columns[at + 1] += 1
      columns[at - 2] += 1
      at = min(at + 1, 22)
    } else {
      at -= 1
    }
  }

  var digits = 0
  for place, column in columns { digits += column << place }
  digits
}

fn as_pending(digits: Int) -> Pending { Pending(word.value(u64(digits) << 8)) }

fn spaced_below(limit: Int) -> List<Int> {
  List.filled_by(limit, n => n).filter(n => n & (n >> 1) == 0)
}

test "every possible step gives what the two rules give" {
  for held in spaced_below(64) {
    for first in spaced_below(256) {
      for second in 0..256 {
        var columns = [0; 24]
        for i in 0..6 { columns[spare + 8 + i] += (held >> i) & 1 }
        for i in 0..8 {
          columns[spare + 2 + i] += ((first >> i) & 1) + ((second >> i) & 1)
        }

        digits = rewritten(columns)
        window = digits >> spare
        expect window << spare == digits
        expect step(as_pending(held), u8(first), u8(second))
          == Step { digits: u16(window >> 6), pending: as_pending(window & 0b11_1111) }
      }
    }
  }
}
