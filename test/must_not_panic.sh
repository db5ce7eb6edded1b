#!/bin/sh
# A program that says `must not panic` has to be able to ship the calls that are proved not to. That
# line would cover all of this project's modules, so only a real importer can try it.
set -eu

package=$PWD
work=$(mktemp -d)
trap 'rm -rf "$work"' EXIT
stet new "$work/importer" tool empty
cd "$work/importer"
stet add "$package" local/zeckendorf

cat > src/safe.stet <<'END'
import local/zeckendorf { Number, Term }
import local/zeckendorf/wythoff { Move, Position }

must not panic

pub fn make(value: u64, index: Size, words: [u64], digits: Str) -> List<Number?> {
  [
    Number.zero(),
    Number.from_u64(value),
    Number.fibonacci(index),
    Number.from_words(words),
    Number.parse_digits(digits),
  ]
}

pub fn repair(terms: [Term], digits: Str) -> List<Number?> {
  [Number.from_terms(terms), Number.parse_loose_digits(digits)]
}

pub fn forms(a: Number) -> (List<Term>, Int, Text, List<Term>) {
  (a.terms(), a.term_count(), a.lazy_digits(), a.signed_terms())
}

pub fn calculate(a: Number, b: Number) -> List<Number?> {
  [
    a.add(b),
    a.checked_sub(b),
    a.abs_diff(b),
    a.mul_phi(),
    a.mul_phi_squared(),
    a.div_phi(),
    a.shift_up(),
    a.shift_down(),
    a.join(b),
  ]
}

pub fn ask(a: Number, b: Number, place: Size) -> (Int, Bool, u64?, Text, Bool, Int, Bool, Int?) {
  (
    a.compare(b),
    a == b,
    a.to_u64(),
    a.digits(),
    a.is_zero(),
    a.digit_count(),
    a.has_digit(place),
    a.trailing_zeros(),
  )
}

pub fn play(position: Position, move: Move) -> (Bool, Move?, List<Move>, Position?, Number) {
  (
    position.is_losing(),
    position.winning_move(),
    position.winning_moves(),
    position.after(move),
    wythoff.partner(position.first),
  )
}
END

# The rest of the program makes each call that uses floats, which mustn't count against that module.
cat > src/main.stet <<'END'
import local/zeckendorf { Number }
import local/zeckendorf/wythoff { Move, Position }
import ./safe

fn main() {
  [first, second] = Env.args() else return
  text = first.utf8() else return
  a = Number.parse_decimal(text) else return
  b = Number.from_big(a.mul(a).to_big())
  Console.print("{b}")

  _ = safe.make(second.to_u64() else 0, text.size, a.words, text)
  _ = safe.repair(safe.forms(b).0, text)
  _ = safe.calculate(a, b)
  _ = safe.ask(a, b, text.size)
  _ = safe.play(Position { first: a, second: b }, Move { from: :both, count: a })
}
END

stet prove
