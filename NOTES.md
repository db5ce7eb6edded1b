# Notes

## Open questions
- **Should there be negative numbers?** SPEC.md speaks only of sums of Fibonacci numbers, so a number
  is zero or more. Subtracting a larger number gives none, and `abs_diff` gives the distance.
- **Which game?** SPEC.md doesn't name it. It's taken to be Wythoff's: a move takes one or more
  counters from one pile, or equally many from both, and whoever takes the last counter wins.
- **Must a product be worked out in Fibonacci digits?** SPEC.md only says how a sum is. A product is
  worked out on chunks of digits, by a Fourier transform if both factors are long, because that's
  much faster. Its last carries are settled by an ordinary sum.
- **May products and long conversions rest on floats?** SPEC.md says that every result matches ordinary
  integers. These do so only as far as some bounds that were worked out by hand are right. If one that
  turns chunks back into digits were wrong, the answer could be wrong with no panic. Checking each
  answer by a remainder would catch that, but would slow those calls, so it isn't done.

## Rules that must always hold
1. No number that I get back has two neighboring ones, so equal numbers have equal digits.
2. Every sum, difference, product and comparison matches ordinary integer arithmetic.
3. Converting a number never changes its value. What isn't a number, or doesn't fit, is refused.
4. Addition takes a fixed number of passes, however long my numbers are and however far a carry goes.
5. A golden-ratio multiple is exact at every size.
6. A suggested move is legal, and leaves my opponent in a losing position.
7. If I can win, I'm given a move.

## Other rules
- Digits that are read may begin with zeros. Empty text, spaces and signs are refused.
- Digits with neighboring ones are refused, and not repaired.
- Zero's digits are `0`, though its digit count is 0.
- `fibonacci` counts from F(0) = 0, and digit places count from 0 at the right.
- If several moves win, the one from the first pile is suggested, then the second, then both.
- Two empty piles are a losing position.
