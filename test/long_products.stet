// Multiplies and converts long numbers whose digits repeat, so that rounding errors don't cancel.
// slow/longest_products.stet goes on to larger sizes.
import ../support/long_numbers { check_product }
import ../support/samples { repeating }

fn main() {
  patterns = ["10", "100", "10100", "1000000000000000", "10101010101010100000000000000000"]
  for first in patterns {
    for second in patterns {
      check_product(repeating(first, 1_000_000), repeating(second, 1_048_000))
    }
  }

  // A transform this long has roots that are beyond their tables.
  long_numbers.check_hardest_products(4_200_000)

  // At this length, a conversion's last products have to split their digits.
  long_numbers.check_hardest_conversions(20_000)
}
