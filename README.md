# zeckendorf

A Stet package for arithmetic on numbers that are written as sums of Fibonacci numbers.

Every positive integer is just one sum of Fibonacci numbers in which no two are neighbors. Its digits
are worth 1, 2, 3, 5, 8 and so on from the right, so 100 = 89 + 8 + 3 is written `1000010100`. This
package calculates with such numbers at any size, and finds winning moves in Wythoff's game.

## Using it
Add it to your program with `stet add PATH/TO/THIS/FOLDER local/zeckendorf`.

```stet
import local/zeckendorf { Number }
import local/zeckendorf/wythoff { Position }

fn main() {
  a = Number.from_u64(100)
  b = Number.from_u64(33)
  Console.print(a.add(b).digits())  // 1010010010
  Console.print("{a.mul(b)} {a.mul_phi()}")  // 3300 161

  position = Position { first: a, second: b }
  if position.winning_move() is some(move) {
    Console.print("take {move.count} from {move.from}")  // take 46 from first
  }
}
```

demo/main.stet is a longer example. Build it with `stet build demo/main.stet -o tmp/demo`.

A `Number` is zero or more. It works with `==`, can be a key, and prints in decimal.

| To | Call |
|-|-|
| Make one | `zero()`, `fibonacci(index)`, `from_u64`, `from_big`, `from_words`?, `parse_digits`?, `parse_decimal`? |
| Convert one | `digits()`, `words`, `to_u64()`?, `to_big()` |
| Calculate | `add`, `checked_sub`?, `abs_diff`, `mul`, `compare` |
| Multiply by φ, φ² or 1/φ, rounding down | `mul_phi()`, `mul_phi_squared()`, `div_phi()` |
| Work with its digits | `is_zero()`, `digit_count()`, `has_digit(place)`, `trailing_zeros()`?, `shift_up()`, `shift_down()` |

A call marked ? returns none if its input is invalid or there's no answer.

In Wythoff's game, a move takes one or more counters from one of two piles, or equally many from both,
and whoever takes the last counter wins. A `Position` has `is_losing()`, `winning_move()`?,
`winning_moves()` and `after(move)`?. `wythoff.partner(pile)` is the pile that makes a losing position
with a given one.

## How it works
Two rules repair a sum: `011 → 100` carries left, and `0200 → 1001` carries both ways.

| File | What it does |
|-|-|
| digits/window.stet | Has 10 KB of tables, which give the outcome of those rules for eight digits at once |
| digits/lanes.stet | Has 64-byte tables for the same rules, which a long sum looks up for 64 pairs of digits at once |
| digits/carry.stet | Adds or subtracts in one pass down, by the tables, and one pass up, by a binary addition for each 64 digits |
| digits/chunks.stet | Multiplies by a small factor, and turns any product back into Fibonacci digits |
| numerals/lucas.stet | Rewrites a number as a series of Lucas numbers, and back, in linear time |
| numerals/numeral.stet | Multiplies such series, or binary or decimal digits, by the Fourier transform in fft.stet |
| numerals/rebase.stet | Converts between those series and binary or decimal, by halves |

These times are from bench/main.stet, on one core of a 2.7 GHz Xeon with AVX-512, with random digits.
A sum takes no longer if its carry runs down the whole number. With only AVX2, a sum of more than 128
digits takes three to six times as long as it does here.

| Digits | `add`, `abs_diff` | `mul` | `to_big` | `from_big` | `mul_phi` | `winning_move` |
|-:|-:|-:|-:|-:|-:|-:|
| 40 | 13 ns | 36 ns | 8 ns | 17 ns | 6 ns | 17 ns |
| 1,000 | 51 ns | 750 ns | 230 ns | 510 ns | 21 ns | 87 ns |
| 1,000,000 | 32 µs | 1.3 ms | 2.2 ms | 3.8 ms | 7 µs | 44 µs |

Printing in decimal takes about as long as `to_big`, and `parse_decimal` as long as `from_big`.
bench/load.stet times a mixed batch of calls.

## What's proved, and what isn't
Products and long conversions use floats, and are tested. Every other answer is proved, for numbers
of any length.

**Proved**
- Sums, differences and comparisons match ordinary integers, on all three routes: short, by words and
  by blocks. `checked_sub` refuses just when the other number is larger.
- Two numbers are `==` just if they have the same value.
- `mul_phi`, `mul_phi_squared` and `div_phi` are exact. The shifts, `fibonacci` and the calls that ask
  about digits do what they say.
- `from_u64`, `to_u64`, `from_words`, `parse_digits` and `digits` keep the value, and refuse just what
  isn't a number or doesn't fit.
- The game's claims start from its rules, and Wythoff's formula is proved from those. `is_losing` and
  `partner` are right, and `after` makes just the legal moves. `winning_move` gives a move whenever one
  wins, and it's legal and leaves a losing position. `winning_moves` lists all such moves, in order.
- None of those calls can panic, unless memory runs out. So none of them ever makes neighboring ones.
- Whatever the digits are, `add`, `checked_sub` and `abs_diff` make at most one pass down the words
  and one pass up, each rounded up to a block of eight words. For short numbers, that's at most seven
  steps down and two up. The test for neighbors takes one step for each word. The claims count only
  those steps, so they wouldn't see a new loop that does some other kind of work.
- `parse_decimal` refuses just the text that's empty or has anything but digits.
- The routes that use no floats give the right value. Those are `mul` if the product fits in a u64 or
  a factor is at most 2, `to_big`, `from_big` and printing if the number fits in a u64, and
  `parse_decimal` for up to 19 digits.

The claims are on the functions in zeckendorf.stet and wythoff.stet. The mathematics is in proofs/,
and digits/proofs/ ties it to the tables and the vector code.

**Checked at run time**
- Each number is tested for neighboring ones as it's made, by a test that's proved exact. A fault in
  a product or a long conversion would panic, and not return them.
- Before each transform, a bound on its rounding error is computed from the digits. Afterward, its
  results have to be within an eighth of whole numbers. If either check fails, the digits are split
  and multiplied again. The bound was worked out by hand, and the second check is strong evidence
  that it held, but not a proof.

**Only tested**
- All other products, and conversions to and from binary and decimal, match ordinary integers and
  don't panic. They're compared with a plain model on small, random and patterned numbers. Longer
  ones are checked by remainders, with the digits that round worst: products up to 4.2 million digits
  by the scripts in test/, and up to 41 million by slow/longest_products.stet.
- All the work of a sum or a difference, with the scans that compare, clear and trim, is the same
  however far a carry goes, give or take two steps for each word. test/fixed_work.sh counts it.
- A number holds at most about twice the memory that its digits need, even if it's a small difference
  of long ones. test/kept_memory.sh counts it.
- The floats outside the transform, which carry digits and turn them back into Fibonacci ones, have
  bounds that were worked out by hand, and aren't measured as the transform's are.

`stet add` counts 4 calls of `panic` and 56 unproved guards in this package, since it doesn't use the
claims. The four panics are all in the code that uses floats. A module that says `must not panic`
can make any of the calls that are proved not to, which test/must_not_panic.sh tries. It can't call
`mul`, `to_big`, `from_big` or `parse_decimal`, or print a number in decimal.
