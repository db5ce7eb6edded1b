// The calls whose work test/fixed_work.sh counts.
import zeckendorf { Number }
import ./samples { repeating }

pub type Operation = add | abs_diff | checked_sub

// Every case makes all of the pairs, so that two cases differ only by the operation's own work.
// Both numbers of a pair take the same route through a sum, whichever pair it is. Returns whether
// the result is no longer than a sum can be.
pub fn attempt(operation: Operation, size: Size, pair: Size) -> Bool {
  (full, sparse) = (repeating("10", size), repeating("1000", size))
  (top, one) = (Number.fibonacci(size + 1), Number.from_u64(1))
  (half, most) = (Number.fibonacci(size), full.abs_diff(one))
  pairs = [
    (sparse, repeating("0010", size)),  // Nothing carries.
    (full, top),  // A carry runs all the way to the right.
    (full.abs_diff(half.shift_down()), half.shift_down().add(one)),  // One runs to the left.
    (top, repeating("01", size)),  // A borrow leaves almost nothing.
    (top, half.add(one)),  // A borrow runs all the way down.
    (full, full),  // Every digit carries, or cancels.
    (full, most),  // Only the last digits differ.
  ]

  (a, b) = pairs[pair]
  result = match operation {
    :add => a.add(b)
    :abs_diff => a.abs_diff(b)
    :checked_sub => a.checked_sub(b) else panic("the first number is never the smaller")
  }

  result.digit_count() <= size + 2
}
