// Whole numbers as lists of small signed digits, which a Fourier transform can multiply.
//
// The digits are whole numbers held in floats, eight to a row and the lowest first. In the binary
// and decimal bases, digit i is worth radix^i. In the Lucas base, digit 0 is worth 1, and digit i
// is worth the Lucas number L(16i) = t^i + t^-i, where t = phi^16. That's a polynomial in t whose
// coefficients are mirrored about t^0, so it's multiplied like any other. Since the radix is
// t + 1 / t, a carry goes both ways.
import ./fft
import ./row { Row }

pub table Base | radix: F64 {
  binary       | 65_536.0
  decimal      | 10_000.0
  lucas        | 2_207.0
}

// Carries until each digit is little more than half the radix, either way, and drops the rows of
// zeros at the top. Digits may be as large as 2^52.
pub simd fn carry(edit digits: List<Row>, base: Base) {
  trim(edit digits)
  digits.push(row.zero)

  // Each round divides the carries by at least 1,000.
  for _ in 0..6 {
    if not carry_once(edit digits, base) { break }
  }

  trim(edit digits)
}

inline fn trim(edit digits: List<Row>) {
  while digits.last() is some(top) and row.is_zero(top) { _ = digits.pop() }
}

// Makes every carry at once, and returns whether any was large enough to need another round.
inline fn carry_once(edit digits: [Row], base: Base) -> Bool {
  require digits.size > 0

  share_down = if base is :lucas { 1.0 } else { 0.0 }
  var carries = carries_from(digits[0], base), largest = row.zero

  // What the mirror image of digit 1 carries up is the same as what digit 1 carries down.
  var below: Row = [share_down * carries[1]; 8]
  for i in 0..digits.size {
    above = carries_from(row.at(digits, i + 1), base)
    var settled = digits[i]
    for k in 0..8 {
      from_below = if k == 0 { below[7] } else { carries[k - 1] }
      from_above = if k == 7 { above[0] } else { carries[k + 1] }
      settled[k] =
        from_above.mul_add(share_down, carries[k].mul_add(-base.radix, settled[k]) + from_below)
      largest[k] = if carries[k].abs() > largest[k] { carries[k].abs() } else { largest[k] }
    }

    digits[i] = settled
    (below, carries) = (carries, above)
  }

  var large: u8 = 0
  for k in 0..8 { large |= u8(largest[k] > 50.0) << k }
  large != 0
}

inline fn carries_from(digits: Row, base: Base) -> Row {
  var carries = row.zero
  for k in 0..8 { carries[k] = rounded_product(digits[k], 1.0 / base.radix) }
  carries
}

// Returns the whole number nearest to a product below 2^51. The sum has no bits for a fraction.
inline fn rounded_product(a: F64, b: F64) -> F64 { a.mul_add(b, rounder) - rounder }

const rounder = F64(3 << 51)

// Returns a digit as an integer. That sum's last bits are the digit's own.
pub inline fn whole(digit: F64) -> Int { Int.wrap((digit + rounder).bits() -% rounder.bits()) }

// Returns the exact product, with digits that still have to be carried, and room for that.
pub fn product(a: [Row], b: [Row], base: Base, splits_left: Size = max_splits) -> List<Row> {
  decreases (splits_left, 1)

  (a_norm, b_norm) = (norm(a), norm(b))
  if is_exact(a_norm, b_norm, a.size + b.size, base) {
    if a.size <= max_rows_by_hand { return product_by_hand(b, a, base) }
    if b.size <= max_rows_by_hand { return product_by_hand(a, b, base) }

    // The bound was worked out by hand, so the transform has to bear it out.
    estimate = transformed_product(a, b, base)
    if estimate.error < max_error { return take estimate.digits }
  }

  // allow(deep-input): there are at most max_splits levels.
  if a_norm < b_norm { return split_product(b, a, base, splits_left) }
  split_product(a, b, base, splits_left)
}

// What a transform found, and the most that any digit may have been changed by rounding it.
type Estimate { digits: List<Row>, error: F64 }

// A digit is rounded the wrong way if it's off by a half. Errors that large don't come alone, so
// some of the others would be above this.
const max_error = 0.125

inline fn transformed_product(a: [Row], b: [Row], base: Base) -> Estimate {
  if base is :lucas { mirrored_product(a, b) } else { folded_product(a, b) }
}

// Six splits of each factor leave digits of one bit, whose product is exact at any length that fits
// in memory.
const max_splits = 12

// For a factor this short, a transform takes more time than it saves.
const max_rows_by_hand = 3

// Adds up every product of two digits.
simd fn product_by_hand(long: [Row], short: [Row], base: Base) -> List<Row> {
  is_mirrored = base is :lucas
  var digits = List<Row>()
  digits.reserve_exact(long.size + short.size + 1)
  for i in 0..long.size + short.size {
    var sums = [row.zero; 2]
    for j, factors in short {
      // Digit n of the short factor moves the long one up by n places, and its image moves it down.
      (under, over) = (unfolded(long, i - j - 1, base), unfolded(long, i - j, base))
      (low, high) = (row.at(long, i + j), row.at(long, i + j + 1))
      for n in 0..8 {
        has_image = is_mirrored and (j > 0 or n > 0)
        for k in 0..8 {
          raised = if k < n { under[8 + k - n] } else { over[k - n] }
          sums[0][k] = raised.mul_add(factors[n], sums[0][k])
        }

        if has_image {
          for k in 0..8 {
            lowered = if k + n < 8 { low[k + n] } else { high[k + n - 8] }
            sums[1][k] = lowered.mul_add(factors[n], sums[1][k])
          }
        }
      }
    }

    for k in 0..8 { sums[0][k] += sums[1][k] }
    digits.push(sums[0])
  }

  digits
}

// Returns a row of a numeral's polynomial, which in the Lucas base goes on below row 0.
inline fn unfolded(digits: [Row], index: Int, base: Base) -> Row {
  if index < 0 and base is :lucas { row.mirrored(digits, -index, 0) } else { row.at(digits, index) }
}

// Whether the transform's error is sure to be below a half. Percival (Math. Comp. 72, 2003) bounds
// it by the product of the two norms, times a few roundings for each level. This allows for 32 of
// them. Two numerals in the Lucas base share a transform, so each has the other's error too.
fn is_exact(a_norm: F64, b_norm: F64, rows: Size, base: Base) -> Bool {
  norms = if base is :lucas { a_norm * a_norm + b_norm * b_norm } else { a_norm * b_norm }
  levels = u64(rows).bit_width() + 3
  norms * F64(32 * levels) < F64(1 << 52)
}

simd fn norm(digits: [Row]) -> F64 {
  var squares = row.zero
  for eight in digits {
    for k in 0..8 { squares[k] = eight[k].mul_add(eight[k], squares[k]) }
  }

  squares.sum().sqrt()
}

// Multiplies numerals that are too long for one transform, by splitting the first's digits.
fn split_product(a: [Row], b: [Row], base: Base, splits_left: Size) -> List<Row> {
  decreases (splits_left, 0)

  if splits_left == 0 { panic("these digits can't be split any further") }
  var largest = 0.0
  for eight in a {
    for digit in eight { largest = max(largest, digit.abs()) }
  }

  scale = largest.sqrt().ceil()
  var highs = a.list(), lows = a.list()
  for i in 0..a.size {
    for k in 0..8 {
      highs[i][k] = (a[i][k] / scale).round()
      lows[i][k] -= scale * highs[i][k]
    }
  }

  var total = product(lows, b, base, splits_left - 1)
  var upper = product(highs, b, base, splits_left - 1)
  carry(edit total, base)
  carry(edit upper, base)
  add_times(edit total, upper, scale)
  total
}

// Adds a multiple of a numeral, without carrying.
pub simd fn add_times(edit total: List<Row>, digits: [Row], factor: F64) {
  total.grow_to(digits.size, row.zero)
  for i, eight in digits {
    var sums = total[i]
    for k in 0..8 { sums[k] = eight[k].mul_add(factor, sums[k]) }
    total[i] = sums
  }
}

// Modulo t^n - i, a polynomial's second n coefficients are the imaginary parts of its first n.
simd fn folded_product(a: [Row], b: [Row]) -> Estimate {
  size = waves_for((a.size + b.size).ceil_div(2))
  var waves = waves_of(size, i => (row.at(a, i), row.at(a, size + i)))
  var digits = waves_of(size, i => (row.at(b, i), row.at(b, size + i)))
  fft.multiply(edit waves, edit digits)
  digits.truncate(a.size + b.size)
  var errors = row.zero
  for i in 0..digits.size {
    digits[i] = rounded(waves[if i < size { 2 * i } else { 2 * (i - size) + 1 }], size, edit errors)
  }

  Estimate { digits, error: largest_of(errors) }
}

// Modulo t^n - i, t^-j is -i t^(n - j). A mirrored polynomial has real values on the unit circle,
// so both factors fit in one transform, as a + ib.
simd fn mirrored_product(a: [Row], b: [Row]) -> Estimate {
  size = waves_for(a.size + b.size)
  var waves = waves_of(size, i => {
    var re = row.at(a, i), im = row.at(b, i)
    (a_image, b_image) = (row.mirrored(a, size, i), row.mirrored(b, size, i))
    for k in 0..8 { (re[k], im[k]) = (re[k] + b_image[k], im[k] - a_image[k]) }
    (re, im)
  })

  fft.multiply_parts(edit waves)
  var errors = row.zero
  for i in 0..a.size + b.size { waves[i] = rounded(waves[2 * i], size, edit errors) }
  waves.truncate(a.size + b.size)
  Estimate { digits: waves, error: largest_of(errors) }
}

inline fn waves_of(size: Size, wave: fn(Size) -> (Row, Row)) -> List<Row> {
  var waves = List<Row>()
  waves.reserve_exact(2 * size + 1)
  for i in 0..size {
    (re, im) = wave(i)
    waves.push(re)
    waves.push(im)
  }

  waves
}

// Returns the digits that a transform of this many waves has found, and keeps each lane's largest
// error so far.
inline fn rounded(scaled: Row, size: Size, edit errors: Row) -> Row {
  scale = 1.0 / F64(8 * size)
  var digits = row.zero
  for k in 0..8 {
    digits[k] = rounded_product(scaled[k], scale)

    // A huge float has no bits for a fraction, and would seem to have no error at all.
    error = digits[k].abs().mul_add(F64.epsilon(), scaled[k].mul_add(scale, -digits[k]).abs())
    errors[k] = if error > errors[k] { error } else { errors[k] }
  }

  digits
}

inline fn largest_of(errors: Row) -> F64 {
  var largest = 0.0
  for error in errors {
    largest = if error > largest { error } else { largest }
  }

  largest
}

fn waves_for(rows: Size) -> Size { 1 << u64(max(rows, fft.min_waves) - 1).bit_width() }
