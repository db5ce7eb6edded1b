# zeckendorf

This is a Stet package for arithmetic on numbers that are written as sums of Fibonacci numbers. It's
for people who study games and sequences, and want to calculate in that form.

Every positive integer is just one sum of Fibonacci numbers in which no two are neighbors. Its digits
are worth 1, 2, 3, 5, 8 and so on from the right, so 100 = 89 + 8 + 3 is written `1000010100`. The
package adds, subtracts, multiplies, compares and converts such numbers, at any size. It also
multiplies them exactly by the golden ratio, φ, and so finds winning moves in Wythoff's game.

Most of its answers are proved right for numbers of any length. Large products, and long conversions
to and from binary and decimal, are only tested. The last section says just what's covered.

## A first program
Start in an empty folder. These commands make a program there, and add the package to it. They take
the package's folder to be `../zeckendorf`, so change that path if yours is somewhere else.

```sh
stet new . tool empty
stet add ../zeckendorf local/zeckendorf
```

Replace src/main.stet with this program.

```stet
import local/zeckendorf { Number }
import local/zeckendorf/wythoff { Position }

fn main() {
  a = Number.from_u64(100)
  b = Number.from_u64(33)
  sum = a.add(b)
  Console.print("{a.digits()} + {b.digits()} = {sum.digits()}, which is {sum}")
  Console.print("{a} times {b} is {a.mul(b)}, and {a} times phi rounds down to {a.mul_phi()}")

  position = Position { first: a, second: b }
  if position.winning_move() is some(move) {
    Console.print("To win with piles of {a} and {b}, take {move.count} from the {move.from}")
  }
}
```

Then run it.

```sh
stet run
```

It prints these lines.

```text
1000010100 + 1010101 = 1010010010, which is 133
100 times 33 is 3300, and 100 times phi rounds down to 161
To win with piles of 100 and 33, take 46 from the first
```

demo/main.stet is a longer example. To see it, run `stet run demo/main.stet` in the package's folder.

## The calls
A `Number` is zero or more. It works with `==`, can be a key, and prints in decimal.

| To | Call |
|-|-|
| Make one | `zero()`, `fibonacci(index)`, `from_u64`, `from_big`, `from_words`?, `parse_digits`?, `parse_decimal`? |
| Repair a sum | `from_terms`?, `parse_loose_digits`? |
| Convert one | `digits()`, `words`, `to_u64()`?, `to_big()` |
| Write its three forms | `terms()`, `term_count()`, `lazy_digits()`, `signed_terms()` |
| Calculate | `add`, `checked_sub`?, `abs_diff`, `mul`, `compare` |
| Multiply by φ, φ² or 1/φ, rounding down | `mul_phi()`, `mul_phi_squared()`, `div_phi()` |
| Work with its digits | `is_zero()`, `digit_count()`, `has_digit(place)`, `trailing_zeros()`?, `shift_up()`, `shift_down()`, `join` |

A call marked ? returns none if its input is invalid or there's no answer. `parse_digits` and
`from_words` refuse neighboring ones, and only loose digits and terms are repaired. Only memory limits
an index or a number's length, so a program that takes indexes from outside has to limit them itself.

In Wythoff's game, a move takes one or more counters from one of two piles, or equally many from both,
and whoever takes the last counter wins. A `Position` has `is_losing()`, `winning_move()`?,
`winning_moves()` and `after(move)`?. `wythoff.partner(pile)` is the pile that makes a losing position
with a given one.

## Any sum, and three forms
A `Term` is worth count × F(index). Both are signed 64-bit integers, and F(−n) is F(n) for odd n and
−F(n) for even n. Terms may come in any order and repeat an index, and are refused only if their total
is negative. Loose digits have the usual places, but each may be 0 to 9, and ones may be neighbors.

```stet
import local/zeckendorf { Number, Term }

fn main() {
  sum = [Term { count: 2, index: 10 }, Term { count: -5, index: -3 }]  // 2 × 55 − 5 × 2
  n = Number.from_terms(sum) else panic("the total is negative")
  Console.print("{n} has {n.term_count()} terms")  // 100 has 3 terms
  Console.print("{n.terms().map(term => term.index)}")  // [11, 6, 4]
  Console.print(n.lazy_digits())  // 101101111
  for term in n.signed_terms() {
    Console.print("{term.count} F({term.index})")  // 1 F(11), 1 F(7) and -1 F(3)
  }

  if Number.parse_loose_digits("0200") is some(six) { Console.print(six.digits()) }  // 1001
}
```

| Form | Call | Its rule | Read it back with |
|-|-|-|-|
| Usual | `terms()` | Each count is 1, and no two indexes are neighbors | `from_terms` |
| Lazy | `lazy_digits()` | Zeros and ones that begin with a one, with no two neighboring zeros | `parse_loose_digits` |
| Signed, or far-difference | `signed_terms()` | Each count is 1 or −1. Indexes differ by at least 4 if their signs are the same, and by at least 3 if not | `from_terms` |

Each form is unique, and uses only indexes of 2 or more, the highest first. No sum with signs has fewer
terms than the signed form. Zero's lists are empty, and its lazy form is `0`.

## Joining digits
`a.join(b)` writes b's digits after a's, and gives the number that the row is worth. Nothing is padded,
and zero has no digits, so joining with zero gives the other number.

```stet
import local/zeckendorf { Number }

fn main() {
  (two, three, four) = (Number.from_u64(2), Number.from_u64(3), Number.from_u64(4))
  Console.print(three.join(two).digits())  // 100 and 10 make 10010, which is 10
  Console.print(four.join(two).digits())  // 101 and 10 make 10110, which is carried to 100000
}
```

If a ends in a one and b isn't zero, two ones meet, and they're carried as in a sum. The result is worth
the same as the row, but has other digits, and may have one more. So the grouping of three joins can
matter: `one.join(one).join(one)` is 6, and `one.join(one.join(one))` is 8.

## How it works
Two rules repair a sum: `011 → 100` carries left, and `0200 → 1001` carries both ways.

The public calls are in zeckendorf.stet and wythoff.stet, and these files do their work.

| File | What it does |
|-|-|
| digits/carry.stet | It adds or subtracts in one pass down the digits and one pass up, and picks a route by their length. |
| digits/short.stet, by_words.stet and by_blocks.stet | These are the three routes, from the shortest numbers to the longest. |
| digits/window.stet | Its 10 KB of tables make the pass down, by giving the outcome of those rules for eight digits at once. |
| digits/lanes.stet | Its 64-byte tables do the same for a long sum, for 64 pairs of digits at once. |
| digits/ascent.stet | It makes the pass up, by one binary addition for each 64 digits. |
| digits/multiples.stet | It rounds a golden-ratio multiple down, once its digits have been moved. |
| digits/loose.stet | It adds up the counts in each place, and repairs them by two sums for each bit of the largest. |
| digits/signed.stet | It writes the signed form in one pass down, looking ahead over each digit at most once. |
| digits/chunks.stet | It multiplies by a small factor, and turns any product back into Fibonacci digits. |
| numerals/lucas.stet | It rewrites a number as a series of Lucas numbers, and back, in linear time. |
| numerals/numeral.stet | It multiplies such series, or binary or decimal digits, by the Fourier transform in fft.stet. |
| numerals/rebase.stet | It converts between those series and binary or decimal, by halves. |

## How fast it is
All of these times are for a native build, made by `stet build`. `stet run` doesn't optimize, and Wasm
and JavaScript are slower too: in JavaScript, a product of a million digits takes a few seconds.

The times are from bench/main.stet, on one core of a 2.7 GHz Xeon with AVX-512, with random digits.
A sum takes no longer if its carry runs down the whole number. With only AVX2, a sum of more than 128
digits takes three to six times as long as it does here.

| Digits | `add`, `abs_diff` | `mul` | `to_big` | `from_big` | `mul_phi` | `winning_move` |
|-:|-:|-:|-:|-:|-:|-:|
| 40 | 13 ns | 36 ns | 8 ns | 17 ns | 6 ns | 17 ns |
| 1,000 | 51 ns | 750 ns | 230 ns | 510 ns | 21 ns | 87 ns |
| 1,000,000 | 32 µs | 1.3 ms | 2.2 ms | 3.8 ms | 7 µs | 44 µs |

Printing in decimal takes about as long as `to_big`, and `parse_decimal` as long as `from_big`.
bench/load.stet times a mixed batch of calls, and prints checksums of their answers.

A million terms with indexes up to a million take about 25 ms if their counts are 1, and 0.2 s if
they have 64 bits. Reading a million loose digits, or writing a form of that length, takes 2 to 6 ms.
A few terms with indexes near 100 million take about 50 ms if their counts are small, and 2.5 s if
they have 64 bits. They need 64 MB, which is five times what a number that long does.

Joining two numbers of a million digits takes about 0.2 ms.

## Working on it
| Folder | What's in it |
|-|-|
| tests/ | These are the tests of the public calls, which `stet test` runs in a sandbox. A private module's tests are beside it. |
| test/ | These are scripts, which `stet test --scripts` looks for under this name. They do what those tests can't: run the full sizes, count work and memory, and try a real importer. |
| slow/ | This script is too slow to run each time. Its first lines say when to run it, and how. |
| bench/ | These are benchmarks. Run one as in `stet build bench/main.stet -o tmp/bench && tmp/bench`. |
| support/ | These are the slow model, the sample numbers and the other helpers that all of those share. |

A change has to pass `stet prove --thorough`, and then `stet test --thorough --scripts`.

## What's proved, and what isn't
Large products and long conversions use floats, and are only tested. Every other answer is proved, for
numbers of any length. That means that `stet prove` has checked it for every possible input, where a
test only tries some.

**Proved**
- Sums, differences and comparisons match ordinary integers. `checked_sub` refuses just when the other
  number is larger.
- Two numbers are `==` just if they have the same value.
- `mul_phi`, `mul_phi_squared` and `div_phi` are exact. The shifts, `fibonacci` and the calls that ask
  about digits do what they say.
- `from_u64`, `to_u64`, `from_words`, `parse_digits` and `digits` keep the value, and refuse just what
  isn't a number or doesn't fit.
- `from_terms` gives exactly the terms' total, and refuses just when that's negative.
  `parse_loose_digits` gives exactly what the digits are worth, and refuses just the text that's empty
  or has anything but 0 to 9.
- The usual, lazy and signed forms each keep the rule in the table above, are worth the number, and
  read back as it. `term_count` is the length of `terms()`.
- `join` gives exactly what the two numbers' `digits()` are worth, one after the other, even if two
  ones meet. If either number is zero, it gives the other.
- By the rules of Wythoff's game, `is_losing` and `partner` are right, and `after` makes just the legal
  moves. `winning_move` gives a move whenever one wins, and it's legal and leaves a losing position.
  `winning_moves` lists all such moves: from the first pile, then the second, then both.
- None of the calls above can panic, or give a number with neighboring ones. Running out of memory
  still stops the program, and one huge index for `fibonacci` or `from_terms` is enough for that.
- However far a carry goes, `add`, `checked_sub` and `abs_diff` settle it in at most one pass down the
  digits and one pass up. That the rest of their work is as steady is only tested.

**Proved, if the call returns**

That these calls don't panic is only tested, even on small numbers.
- `mul` is right if the product fits in a u64, or a factor is at most 2.
- `to_big`, `from_big` and printing are right if the number fits in a u64.
- `parse_decimal` is right for up to 19 digits. At any length, it refuses just the text that's empty or
  has anything but 0 to 9.

The claims are on the functions in zeckendorf.stet and wythoff.stet. The mathematics is in proofs/,
and digits/proofs/ ties it to the tables and the vector code.

**Checked at run time**
- A number that comes from floats is checked for neighboring ones, and the call panics if it has any.
  That check is proved exact, but it wouldn't notice a wrong value with no neighboring ones.
- Before each Fourier transform, a bound on its rounding error is computed from the digits.
  Afterward, its results have to be within an eighth of whole numbers. If either check fails, the
  digits are split and multiplied again. The bound was worked out by hand, and the second check is
  strong evidence that it held, but not a proof.

**Only tested**
- Larger products, and longer conversions to and from binary and decimal, match ordinary integers and
  don't panic. They're compared with a plain model on small, random and patterned numbers. Longer
  ones are checked by remainders, with the digits that round worst: products up to 4.2 million digits
  by the scripts in test/, and up to 41 million by slow/longest_products.stet.
- A sum or a difference does about the same work in all, however far a carry goes.
  test/fixed_work.sh counts it.
- A number holds at most about twice the memory that its digits need, even if it's a small difference
  of long ones, or a small total of large terms. test/kept_memory.sh counts it.
- The work of reading terms or loose digits, and of writing a form, grows in step with their length
  and the largest index. A few terms need at most six times the memory of a number as long as that
  index. test/linear_growth.sh counts both, and test/million_terms.stet runs the full sizes.
- The work of a join grows in step with its result's length. test/linear_growth.sh counts it, and
  test/million_join.stet joins numbers of a million digits.
- The forms are unique, and no sum with signs is shorter than the signed form. Those are known
  theorems, which aren't proved here. The second is tested by a search, for each number up to 1,500.
- Products and long conversions use floats outside the transform too. The bounds on those errors were
  worked out by hand, and the errors aren't measured at run time.

`stet add` counts 4 calls of `panic`, 66 unproved guards and 2 loops that may not end in this package,
since it doesn't use the claims. `from_terms`, `terms`, `signed_terms` and `join` are proved to end,
and the four panics are all in the code that uses floats. A module that says `must not panic`
can make any of the calls that are proved not to, which test/must_not_panic.sh tries. It can't call
`mul`, `to_big`, `from_big` or `parse_decimal`, or print a number in decimal.
