// The nodes are spread over both tables, and far beyond them.
test "each node's w is a square root of its parent's, or of minus that" (low: u16, shift: u8) {
  parent = (Int(low) << (shift % 20)) + 2
  for child in [2 * parent, 2 * parent + 1] {
    square = times(root(child), root(child))
    sign = if child % 2 == 0 { 1.0 } else { -1.0 }
    expect (sign * square.re[0] - root(parent).re[0]).abs() < 5.0 * F64.epsilon()
    expect (sign * square.im[0] - root(parent).im[0]).abs() < 5.0 * F64.epsilon()
  }
}
