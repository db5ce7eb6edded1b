// The calls whose memory test/kept_memory.sh counts.
import zeckendorf { Number }

pub type Call = abs_diff

const long_size = 32_768

// Returns a number of `size` digits, which the call gets from something longer.
fn shortened(call: Call, size: Size) -> Number? {
  (long, short) = (Number.fibonacci(long_size + 1), Number.fibonacci(size + 1))
  match call {
    :abs_diff => long.abs_diff(long.add(short))
  }
}

// Holds `count` such numbers at once, and returns whether they're all as long as they should be.
pub fn keep(call: Call, size: Size, count: Size) -> Bool {
  List.filled_by(count, _ => shortened(call, size)).all(kept => kept?.digit_count() == size)
}
