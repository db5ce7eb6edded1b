// The calls whose memory test/kept_memory.sh counts.
import zeckendorf { Number, Term }
import ../wythoff { Move, Position }

// Each of these can get a short number from a long input.
pub type Call =
  | abs_diff
  | checked_sub
  | from_words
  | from_terms
  | parse_digits
  | parse_loose_digits
  | parse_decimal
  | after
  | winning_move
  | winning_moves

const long_size = 32_768

// These add up to -F(long_size + 1), and neither has that index.
const cancelling = [Term { count: -1, index: long_size }, Term { count: -1, index: long_size - 1 }]

// Returns a number of `size` digits, which the call gets from something longer.
fn shortened(call: Call, size: Size) -> Number? {
  (long, short) = (Number.fibonacci(long_size + 1), Number.fibonacci(size + 1))
  position = Position { first: wythoff.partner(long).add(short), second: long }
  match call {
    :abs_diff => long.abs_diff(long.add(short))
    :checked_sub => long.add(short).checked_sub(long)
    :from_words => Number.from_words(short.words + List.filled(long_size / 64, u64(0)))
    :from_terms => Number.from_terms(long.add(short).terms() + cancelling)
    :parse_loose_digits => Number.parse_loose_digits(short.digits().pad_start(long_size, '0'))
    :parse_digits => Number.parse_digits(short.digits().pad_start(long_size, '0'))
    :parse_decimal => Number.parse_decimal("{short}".pad_start(long_size / 4, '0'))
    :after => position.after(Move { from: :first, count: wythoff.partner(long) })?.first
    :winning_move => position.winning_move()?.count
    :winning_moves => {
      // A copy would have no spare room, so the move is taken out of its list.
      var moves = position.winning_moves()
      moves.remove(0).count
    }
  }
}

// Holds `count` such numbers at once, and returns whether they're all as long as they should be.
pub fn keep(call: Call, size: Size, count: Size) -> Bool {
  List.filled_by(count, _ => shortened(call, size)).all(kept => kept?.digit_count() == size)
}
