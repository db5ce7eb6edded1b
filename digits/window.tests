import ./rules { rewritten, spare }

fn as_pending(digits: Int) -> Pending { Pending(word.value(u64(digits) << 8)) }

fn spaced_below(limit: Int) -> List<Int> {
  List.filled_by(limit, n => n).filter(n => n & (n >> 1) == 0)
}

test "every possible step gives what the two rules give" {
  for held in spaced_below(64) {
    for first in spaced_below(256) {
      for second in 0..256 {
        var columns = [0; 24]
        for i in 0..6 { columns[spare + 8 + i] += (held >> i) & 1 }
        for i in 0..8 {
          columns[spare + 2 + i] += ((first >> i) & 1) + ((second >> i) & 1)
        }

        digits = rewritten(columns)
        window = digits >> spare
        expect window << spare == digits
        expect step(as_pending(held), u8(first), u8(second))
          == Step { digits: u16(window >> 6), pending: as_pending(window & 0b11_1111) }
      }
    }
  }
}

test "a carry up always finds a free place, and no carry from a 11 can reach another" {
  // A step depends only on what its two bytes are worth together.
  var bytes = Map<Int, (u8, u8)>()
  for first in spaced_below(256) {
    for second in 0..256 {
      bytes[Int(byte_values[first]) + Int(byte_values[second])] = (u8(first), u8(second))
    }
  }

  rules.check_every_run(
    width: 8,
    steps_from: pending => bytes.map((_, (first, second)) => {
      next = step(Pending(pending), first, second)
      (Int(next.digits), Int(next.pending))
    }),
    finish: (pending, extra) => finish(Pending(pending), extra),
  )
}
