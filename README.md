# zeckendorf

A Stet package for arithmetic on numbers that are written as sums of Fibonacci numbers.

Every positive integer is just one sum of Fibonacci numbers in which no two are neighbors. Its digits
are worth 1, 2, 3, 5, 8 and so on from the right, so 100 = 89 + 8 + 3 is written `1000010100`. This
package calculates with such numbers at any size, and finds winning moves in Wythoff's game.

## Using it
Add it to your program with `stet add PATH/TO/THIS/FOLDER local/zeckendorf`.

```stet
import local/zeckendorf { Number }
import local/zeckendorf/wythoff { Position }

fn main() {
  a = Number.from_u64(100)
  b = Number.from_u64(33)
  Console.print(a.add(b).digits())  // 1010010010
  Console.print("{a.mul(b)} {a.mul_phi()}")  // 3300 161

  position = Position { first: a, second: b }
  if position.winning_move() is some(move) {
    Console.print("take {move.count} from {move.from}")  // take 46 from first
  }
}
```

demo/main.stet is a longer example. Build it with `stet build demo/main.stet -o tmp/demo`.

A `Number` is zero or more. It works with `==`, can be a key, and prints in decimal.

| To | Call |
|-|-|
| Make one | `zero()`, `fibonacci(index)`, `from_u64`, `from_big`, `from_words`?, `parse_digits`?, `parse_decimal`? |
| Convert one | `digits()`, `words`, `to_u64()`?, `to_big()` |
| Calculate | `add`, `checked_sub`?, `abs_diff`, `mul`, `compare` |
| Multiply by φ, φ² or 1/φ, rounding down | `mul_phi()`, `mul_phi_squared()`, `div_phi()` |
| Work with its digits | `is_zero()`, `digit_count()`, `has_digit(place)`, `trailing_zeros()`?, `shift_up()`, `shift_down()` |

A call marked ? returns none if its input is invalid or there's no answer.

In Wythoff's game, a move takes one or more counters from one of two piles, or equally many from both,
and whoever takes the last counter wins. A `Position` has `is_losing()`, `winning_move()`?,
`winning_moves()` and `after(move)`?. `wythoff.partner(pile)` is the pile that makes a losing position
with a given one.

## How it works
Two rules repair a sum: `011 → 100` carries left, and `0200 → 1001` carries both ways.

| File | What it does |
|-|-|
| digits/window.stet | Has 10 KB of tables, which give the outcome of those rules for eight digits at once |
| digits/lanes.stet | Has 64-byte tables for the same rules, which a long sum looks up for 64 pairs of digits at once |
| digits/carry.stet | Adds or subtracts in one pass down, by the tables, and one pass up, by a binary addition for each 64 digits |
| digits/chunks.stet | Multiplies by a small factor, and turns any product back into Fibonacci digits |
| numerals/lucas.stet | Rewrites a number as a series of Lucas numbers, and back, in linear time |
| numerals/numeral.stet | Multiplies such series, or binary or decimal digits, by the Fourier transform in fft.stet |
| numerals/rebase.stet | Converts between those series and binary or decimal, by halves |

These times are from bench/main.stet, on one core of a 2.7 GHz Xeon with AVX-512, with random digits.
A sum takes no longer if its carry runs down the whole number. With only AVX2, a sum of more than 128
digits takes three to six times as long as it does here.

| Digits | `add`, `abs_diff` | `mul` | `to_big` | `from_big` | `mul_phi` | `winning_move` |
|-:|-:|-:|-:|-:|-:|-:|
| 40 | 13 ns | 36 ns | 8 ns | 17 ns | 6 ns | 17 ns |
| 1,000 | 51 ns | 750 ns | 230 ns | 510 ns | 21 ns | 87 ns |
| 1,000,000 | 32 µs | 1.3 ms | 2.2 ms | 3.8 ms | 7 µs | 44 µs |

Printing in decimal takes about as long as `to_big`, and `parse_decimal` as long as `from_big`.
bench/load.stet times a mixed batch of calls.

## What's proved, and what isn't
**Proved**
- Whatever the digits are, `add` and `checked_sub` make at most one pass down the words and one pass
  up, each rounded up to a block of eight words. That count leaves out the plain scans that compare
  the inputs, and clear, trim and test the result. Short numbers take one call of a routine of their
  own in place of those passes, and its seven steps or fewer aren't counted.
- The test for neighboring ones is exact, within a word and across two, and `from_words` refuses just
  the words that have them.

**Checked at run time**
- Each number goes through that test as it's made. A fault in the arithmetic would panic, and not
  return neighboring ones.

**Only tested**
- Sums, differences, products, comparisons and conversions match ordinary integers. They're compared
  with a plain model on small, random and patterned numbers, and by remainders at a million digits.
  Every step that the tables can take is compared with the two rules, and every run of steps is
  checked to leave only carries that the pass up can settle.
- Products and conversions use floats, and the bounds on their rounding errors were worked out by
  hand. Before each transform, its bound is computed from the digits, and they're split if it's too
  high. That's tested with digits on both sides of the bound.
- Golden-ratio multiples are exact. They're compared with an integer square root.
- A move is suggested whenever one wins, and it's legal and leaves a losing position. Moves are
  compared with a full search for piles below 100, and with Wythoff's formula for large ones.
