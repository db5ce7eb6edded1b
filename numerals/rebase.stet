// Converts a numeral from one base to another, by halves. That takes about as long as a few
// multiplications, and needs no division.
import ./numeral { Base }
import ./row { Row }

// What's known in advance about converting between two bases.
pub type Plan {
  from: Base,
  to: Base,

  // This many rows are converted directly, and make at most eight. So every product all but fills
  // a transform.
  leaf_size: Size,

  // worths[i][j][k] is row j of what digit k of row i is worth.
  worths: List<List<[Row; 8]>>,

  // What the digit above 1, 2, 4 and 8 leaves is worth.
  powers: List<List<Row>>,
}

pub const lucas_to_binary = Plan(:lucas, :binary, leaf_size: 11)
pub const lucas_to_decimal = Plan(:lucas, :decimal, leaf_size: 9)
pub const binary_to_lucas = Plan(:binary, :lucas, leaf_size: 5)
pub const decimal_to_lucas = Plan(:decimal, :lucas, leaf_size: 6)

fn Plan.new(from: Base, to: Base, leaf_size: Size) -> Plan {
  // Carrying can add a row to a leaf.
  digits = worths_of_digits(from, to, 8 * (leaf_size + 1))
  worths = List.filled_by(leaf_size + 1, i => {
    List.filled_by(digits[8 * i + 7].size, j => {
      var rows = [row.zero; 8]
      for k in 0..8 { rows[k] = row.at(digits[8 * i + k], j) }
      rows
    })
  })

  var powers: List<List<Row>> = [digits[8 * leaf_size]]
  for level in 0..3 { powers.push(doubled(powers[level], from, to)) }
  Plan { from, to, leaf_size, worths, powers }
}

fn worths_of_digits(from: Base, to: Base, count: Size) -> List<List<Row>> {
  var worths: List<List<Row>> = [[one]]
  for i in 1..count {
    var worth = List<Row>()
    numeral.add_times(edit worth, worths[i - 1], from.radix)

    // L(16i) = L(16) L(16i - 16) - L(16i - 32), and L(0) is 2.
    if from is :lucas and i >= 2 {
      numeral.add_times(edit worth, worths[i - 2], if i == 2 { -2.0 } else { -1.0 })
    }

    numeral.carry(edit worth, to)
    worths.push(worth)
  }

  worths
}

const one: Row = [1.0, 0.0, 0.0, 0.0, 0.0, 0.0, 0.0, 0.0]

// Returns what digit 2i is worth, given digit i. For an even n, L(2n) is L(n)^2 - 2.
fn doubled(worth: [Row], from: Base, to: Base) -> List<Row> {
  var square = numeral.product(worth, worth, to)
  if from is :lucas { square[0][0] -= 2.0 }
  numeral.carry(edit square, to)
  square.shrink_to_fit()
  square
}

// Returns the numeral in the new base, carried. Binary and decimal digits must be below the radix.
pub fn Plan.convert(self, take digits: List<Row>) -> List<Row> {
  if digits.size <= @leaf_size { return @leaf(digits) }

  // If the high part would be tiny, the next level down does the job with one product less. That
  // won't do for the Lucas base, where the high part's image has to fit in the low part.
  top = @level_for(if @from is :lucas { digits.size } else { digits.size - digits.size / 8 })
  var powers = @powers.first_items(top + 1).list()
  for level in powers.size..=top { powers.push(doubled(powers[level - 1], @from, @to)) }
  @by_halves(edit digits, powers)
}

// The digits are split so that the low part has 2^level leaves, and the high part no more.
fn Plan.level_for(self, size: Size) -> Int { u64((size - 1) / @leaf_size).bit_width() - 1 }

// This leaves `digits` as scratch.
fn Plan.by_halves(self, edit digits: [Row], powers: [List<Row>]) -> List<Row> {
  claim terminates

  if digits.size <= @leaf_size { return @leaf(digits) }

  level = min(@level_for(digits.size), powers.size - 1)
  half = @leaf_size << level
  if @from is :lucas { subtract_image(edit digits[..half], digits[half..]) }

  // allow(deep-input): each call but the first is a level lower, and there are under 64 levels.
  var total = numeral.product(@by_halves(edit digits[half..], powers), powers[level], @to)
  numeral.add_times(edit total, @by_halves(edit digits[..half], powers), 1.0)
  numeral.carry(edit total, @to)

  // A product keeps all of its transform's memory, which the next transform will need.
  total.shrink_to_fit()
  total
}

// L(n + i) is L(n) L(i) - L(n - i), so moving the high digits down leaves their mirror image to be
// taken from the low ones.
simd fn subtract_image(edit low: [Row], high: [Row]) {
  for i in max(low.size - high.size - 1, 0)..low.size {
    image = row.mirrored(high, low.size, i)
    var rest = low[i]
    for k in 0..8 { rest[k] -= image[k] }
    low[i] = rest
  }
}

fn Plan.leaf(self, digits: [Row]) -> List<Row> {
  if @from is not :lucas { return @sum_of_worths(digits) }

  // The images have made these digits larger at each level.
  var carried = List<Row>()
  carried.reserve_exact(digits.size + 1)
  carried.extend(digits)
  numeral.carry(edit carried, :lucas)
  @sum_of_worths(carried)
}

simd fn Plan.sum_of_worths(self, digits: [Row]) -> List<Row> {
  var total = List.filled(@worths[max(digits.size - 1, 0)].size + 1, row.zero)
  for i, eight in digits {
    for j, worths in @worths[i] {
      var even = total[j], odd = row.zero
      for pair in 0..4 {
        for k in 0..8 {
          even[k] = worths[2 * pair][k].mul_add(eight[2 * pair], even[k])
          odd[k] = worths[2 * pair + 1][k].mul_add(eight[2 * pair + 1], odd[k])
        }
      }

      for k in 0..8 { even[k] += odd[k] }
      total[j] = even
    }
  }

  numeral.carry(edit total, @to)
  total
}
