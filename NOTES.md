# Notes

## Open questions
- Is carrying right when a join puts two ones side by side? That happens whenever the first number ends
  in a one and the second isn't zero. The ticket says that the digits are just the two rows, but rule 1
  forbids that. So I get the number that the row is worth: 1 joined with 1 is `100`, and not `11`. The
  grouping of three joins can then matter. The other choice is to refuse such pairs.

## Rules that must always hold
1. No number that I get back has two neighboring ones, so equal numbers have equal digits.
2. Every sum, difference, product and comparison matches ordinary integer arithmetic.
3. Converting a number never changes its value. What isn't a number, or doesn't fit, is refused.
4. Addition takes a fixed number of passes, however long my numbers are and however far a carry goes.
5. A golden-ratio multiple is exact at every size.
6. A suggested move is legal, and leaves my opponent in a losing position.
7. If I can win, I'm given a move.
8. A number that I make from terms or loose digits is exactly their total. My terms are refused just
   when their total is negative.
9. The usual, lazy and signed forms each keep their own spacing rule, and read back as the same number.
10. A joined number is worth exactly what the two rows of digits are worth, one after the other.
11. Joining with zero, on either side, changes nothing.

## Other rules
- Digits that are read may begin with zeros. Empty text, spaces and signs are refused.
- `parse_digits` and `from_words` refuse neighboring ones. Only loose digits and terms are repaired.
- Zero's digits are `0`, and so is its lazy form, though its digit count is 0 and it has no terms.
- `fibonacci` counts from F(0) = 0, and digit places count from 0 at the right.
- Reading terms or loose digits, and writing a form, take time in step with the input, the output and
  the largest index, however far carries travel.
- A few terms need only a few times the memory of a number as long as their largest index, and a small
  total keeps little of it.
- A join pads nothing, and takes time in step with its result's length, which only memory limits.
- Products and long conversions may rest on floats, with no check by remainders, so long as README.md
  says that they're only tested.
- If several moves win, the one from the first pile is suggested, then the second, then both.
- Two empty piles are a losing position.
