// Joins numbers of a million digits.
import zeckendorf { Number }
import ../support/checks { check }
import ../support/samples { written }

fn main() {
  (first, second) = ("10".repeat(500_000), "100".repeat(333_333))
  joined = written(first).join(written(second))
  check(joined.digits() == first + second, "a join with no carry")
  check(
    joined.digit_count() == 1_999_999 and joined.term_count() == 833_333,
    "a join with no carry",
  )

  // The two ones that meet are carried through all of the first number.
  carried = written(first + "1").join(written(second))
  check(carried.digits() == "1" + "0".repeat(1_000_002) + second[1..], "a join with a long carry")

  check(
    Number.zero().join(joined) == joined and joined.join(Number.zero()) == joined,
    "a join with zero",
  )
}
