// Multiplies and converts numbers of tens of millions of digits. It's too slow for the gate, so run
// it after any change to numerals/ or digits/chunks.stet. It needs about 400 MB.
//
//     stet build slow/longest_products.stet -o tmp/longest && tmp/longest
import ../support/long_numbers

fn main() {
  // These are on both sides of the length at which a product first has to split its digits.
  for size in [40_000_000, 41_000_000] { long_numbers.check_hardest_products(size) }
  long_numbers.check_hardest_conversions(100_000)
  Console.print("all results were right")
}
