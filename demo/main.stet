// A program that uses the package. It does some arithmetic, and then wins a game against a player
// who always takes one counter.
import ../wythoff { Move, Position }
import ../zeckendorf { Number }

fn show(label: Str, number: Number) {
  Console.print("{label.pad_end(8)}{number.digits().pad_start(18)} = {number}")
}

fn show_arithmetic() {
  a = Number.from_u64(100)
  b = Number.parse_digits("1010101") else panic("no two of these ones are neighbors")
  show("a", a)
  show("b", b)
  show("a + b", a.add(b))
  if a.checked_sub(b) is some(difference) { show("a - b", difference) }
  show("a * b", a.mul(b))
  show("a * phi", a.mul_phi())

  scale = Number.parse_decimal("1" + "0".repeat(50)) else panic("these are decimal digits")
  Console.print("10^50 * phi = {scale.mul_phi()}")
}

fn play(edit position: Position, player: Str, move: Move) {
  position = position.after(move) else panic("both players make only legal moves")
  Console.print("{player} takes {move.count} from {move.from}: {position.first}, {position.second}")
}

fn show_game() {
  var position = Position { first: Number.from_u64(10), second: Number.from_u64(25) }
  Console.print("\nThe piles are {position.first}, {position.second}")
  while position.winning_move() is some(move) {
    play(edit position, "Ada", move)
    if position.first.is_zero() and position.second.is_zero() {
      Console.print("Ada wins")
      return
    }

    play(edit position, "Ben", Move { from: :first, count: Number.from_u64(1) })
  }
}

fn main() {
  show_arithmetic()
  show_game()
}
