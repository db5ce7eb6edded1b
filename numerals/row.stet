// Eight floats, which are worked on side by side in a vector.

pub type Row = [F64; 8]

pub const zero: Row = [0.0; 8]

// Returns a row of a list, which is thought of as having zeros beyond both of its ends.
pub inline fn at(rows: [Row], index: Int) -> Row { rows.get(index) else zero }

pub inline fn is_zero(row: Row) -> Bool {
  var found: u8 = 0
  for k in 0..8 { found |= u8(row[k] != 0.0) << k }
  found == 0
}

// Returns one row of the list that has item n - i at each i, where n is 8 * size.
pub inline fn mirrored(rows: [Row], size: Size, index: Size) -> Row {
  (upper, lower) = (at(rows, size - index), at(rows, size - index - 1))
  var row = zero
  for k in 0..8 {
    row[k] = if k == 0 { upper[0] } else { lower[8 - k] }
  }

  row
}

pub inline fn transposed(rows: [Row; 8]) -> [Row; 8] {
  var turned = [zero; 8]
  for j in 0..8 {
    for k in 0..8 { turned[j][k] = rows[k][j] }
  }

  turned
}
