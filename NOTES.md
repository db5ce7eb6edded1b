# Notes

## Open questions
- **Should there be negative numbers?** SPEC.md speaks only of sums of Fibonacci numbers, so a number
  is zero or more. Subtracting a larger number gives none, and `abs_diff` gives the distance.
- **Which game?** SPEC.md doesn't name it. It's taken to be Wythoff's: a move takes one or more
  counters from one pile, or equally many from both, and whoever takes the last counter wins.
- **Must a product be worked out in Fibonacci digits?** SPEC.md only says how a sum is. Two long
  numbers are multiplied in binary and converted back, because that's much faster.

## Rules that must always hold
1. No number that I get back has two neighboring ones, so equal numbers have equal digits.
2. Every sum, difference, product and comparison matches ordinary integer arithmetic.
3. Converting a number never changes its value. What isn't a number, or doesn't fit, is refused.
4. Addition takes a fixed number of passes, however long my numbers are and however far a carry goes.
5. A golden-ratio multiple is exact at every size.
6. A suggested move is legal, and leaves my opponent in a losing position.
7. If I can win, I'm given a move.

## Other rules
