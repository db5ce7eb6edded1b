# Reviews

## 2027-01-08, at 10050ac
**I found no bug.** I tried these from programs that import the package:
- The arithmetic, conversions, forms, joins and moves against Python's integers, on 75,000 pairs of up
  to about 24,000 digits, with as many lists of terms and texts of loose digits. Most were at or beside
  Fibonacci and Lucas numbers, powers of 2 and 10, word boundaries and losing positions, or had
  repeating digits. Some ran in a release, in a development build, and without AVX-512.
- The code that uses floats, by remainders: 174 million products by factors up to 32,799, and 16 million
  rounds of a product and all four conversions. A few rounds had 150 million, 300 million and a billion
  digits. At a billion, a round takes about 4 minutes and 8 GB.
- Text with signs, spaces, NULs, other scripts' digits or thousands of leading zeros. Terms with the
  largest and smallest counts and indexes, and terms that cancel to −1, 0 or 1.
- The times of twelve calls, on nine patterns of digits, at 1 and 16 million digits. None is anywhere
  near quadratic. README.md's three examples print what they say, and numbers work as keys.

### For the owner to decide
README.md or NOTES.md allows each of these, so I don't count them as bugs.
1. **A join's digits aren't always the two rows.** 4 (`101`) joined with 2 (`10`) gives `100000`, and
   three ones give 6 or 8, by their grouping. The value is right, and `10110` isn't a legal answer. But
   someone who fixes a beginning that ends in a one has it changed by every ending but zero, with no
   warning, where `parse_digits` refused the same row. This is the open question in NOTES.md.
2. **One huge index stops the program.** `from_terms` of the single term −1 × F(10^15) ends it with
   "The program ran out of memory", though that total is negative and would otherwise be refused. So
   does `fibonacci(1 << 56)`. A caller that takes indexes from outside has to limit them itself.

## 2027-01-08, a second look, at 88608a0
**I found no bug,** and have nothing to add to the two points for the owner above. I tried what that
review didn't, again from programs that import the package:
- Wasm and JavaScript. Both matched Python's integers, as a native build did, on 90,000 cases of the
  arithmetic, conversions, forms, joins and moves, with up to about 19,000 digits. Products and
  conversions were also right at a million digits, which takes up to 6 s in JavaScript, and at 4 million
  in Wasm. Counts, indexes and places past 2^32 or 2^53 aren't cut short. `stet test --wasm` passes.
- Numbers whose digits are all at their limit in the bases that the transform uses, with six patterns
  of signs. By remainders, I checked products and all four conversions at every length up to 12,000 such
  digits, and on both sides of the lengths where the work is split, up to 23 million Fibonacci digits.
- Factors built from a chosen product, every chunk of 32 digits times each of 207 factors, 128 million
  digits times a short number, and 50,000! made a factor at a time.
- The time of `from_terms` on nine patterns of up to 4 million terms, some with huge indexes that cancel.
  None is near quadratic. Products, joins and `from_big` keep little more memory than their digits need.
- Calls on several threads at once, from Python through a wrapper, and in a constant.
- Forging or editing a `Number` from outside, in seven ways that the compiler refuses. An importer's
  `stet prove deps` passes.

I couldn't run it on another processor, though it builds for arm64 and RISC-V.
