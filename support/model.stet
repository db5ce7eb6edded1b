// What Fibonacci digits mean, worked out a digit at a time in ordinary integers. Nothing here calls
// the package.
import big { Integer, Nat }

// Adds up the Fibonacci numbers that a text of digits uses, each as many times as its digit says.
pub fn value_of(digits: Str) -> Nat {
  require digits.bytes.all(digit => digit.is_digit())

  var total = Nat.zero(), weight = Nat.from_u64(1), next = Nat.from_u64(2)
  for digit in reverse digits.bytes {
    for _ in 0..Int(digit - '0') { total = total.add(weight) }
    weight = weight.add(next)
    swap(edit weight, edit next)
  }

  total
}

// Writes a number by always taking the largest Fibonacci number that fits.
pub fn digits_of(value: Nat) -> Text {
  var weights: List<Nat> = [Nat.from_u64(1)], next = Nat.from_u64(2)
  while next.compare(value) <= 0 {
    weights.push(next)
    next = next.add(weights[weights.size - 2])
  }

  var digits = "", left = copy value
  for weight in reverse weights {
    if left.checked_sub(weight) is some(rest) {
      left = rest
      digits.push('1')
    } else {
      digits.push('0')
    }
  }

  digits
}

expect digits_of(Nat.from_u64(100)) == "1000010100"  // 89 + 8 + 3
expect value_of("1000010100") == Nat.from_u64(100)

// What two rows of digits are worth, one after the other. Each begins at its highest one.
pub fn joined(first: Str, second: Str) -> Nat {
  require (first + second).bytes.all(digit => digit.is_digit())

  value_of(first + second[second.find_or_end('1')..])
}

expect joined("100", "10") == Nat.from_u64(10) and joined("100", "0") == Nat.from_u64(3)

// Steps up or down from F(0) and F(1), by the rule that each is the sum of the two before it.
pub fn fibonacci(index: Int) -> Integer {
  var current = Integer.from_int(0), next = Integer.from_int(1)
  for _ in 0..index { (current, next) = (next, current.add(next)) }
  for _ in index..0 { (current, next) = (next.sub(current), current) }
  current
}

expect fibonacci(-7) == Integer.from_int(13) and fibonacci(-8) == Integer.from_int(-21)

// n phi rounded down, as (n + sqrt(5 n^2)) / 2.
pub fn times_phi(n: Nat) -> Nat { n.add(n.mul(n).mul(Nat.from_u64(5)).sqrt()).shr(1) }

expect times_phi(Nat.from_u64(1_000_000)) == Nat.from_u64(1_618_033)
