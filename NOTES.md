# Notes

## Rules that must always hold
1. No number that I get back has two neighboring ones, so equal numbers have equal digits.
2. Every sum, difference, product, comparison and golden-ratio multiple is exact, at every size.
3. Reading or converting a number never changes its value, and one that I make from terms or loose
   digits is exactly their total. I'm refused just what isn't a number, doesn't fit or totals less than
   zero.
4. Addition takes a fixed number of passes, however long my numbers are and however far a carry goes.
5. If I can win, I'm given a move. It's legal, and leaves my opponent in a losing position.
6. The usual, lazy and signed forms each keep their own spacing rule, and read back as the same number.
7. A joined number is worth exactly what the two rows of digits are worth, one after the other. Zero
   has no digits there, so joining with it, on either side, changes nothing.

## Other rules
- Digits that are read may begin with zeros. Empty text, spaces and signs are refused.
- Zero's digits are `0`, though its digit count is 0.
- `fibonacci` counts from F(0) = 0, and digit places count from 0 at the right.
- If several moves win, the one from the first pile is suggested, then the second, then both.
- Two empty piles are a losing position.
