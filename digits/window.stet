// The tables that repair a sum eight digits at a time, from the top down.
//
// Two rules rewrite digits without changing their value:
//
//     011 -> 100      a carry to the left
//     0200 -> 1001    a carry both ways
//
// A step adds a byte of each number into a window of 15 digits, and looks up what the rules would
// make of that window in the end.
//
//     |  1  |      8      |    4    |   2   |
//       up      finished     held      down
//                    |  the two bytes |
//
// The bytes' last four places are held back, since carries from the next bytes may still change
// them. They go on to the next step, along with the two digits that were carried down. The digit
// that was carried up belongs in the last place that the step before finished, which is always
// free.
//
// The rules always end at the window's Zeckendorf form, so the result depends only on the window's
// value. That's the table's index, and is why the tables take only 10 KB.
import ../proofs/passes
import ../proofs/strings { Worth }
import ./word

part proofs/window

// The six digits that a step passes on, as what they're worth in the next window. The most is that
// of 101010.
pub type Pending = u16 where it <= 932

// `digits` has the eight finished digits, with the carry up above them.
pub data Step { digits: u16, pending: Pending }

// What each byte is worth in the window.
const byte_values: List<u8> = List.filled_by(256, byte => u8(word.value(u64(byte) << 2)))

// There's an entry for any Pending and two u8s, so that an index needs no test.
const steps: List<Step> = List.filled_by(932 + 2 * 255 + 1, value => repaired(u64(value)))

fn repaired(value: u64) -> Step {
  (_, window) = word.digits_of(value)
  Step { digits: u16(window >> 6), pending: pending_of(window & 0b11_1111) }
}

// Adds the next two bytes. The first has no neighboring ones, and the second may have any digits.
pub inline fn step(pending: Pending, first: u8, second: u8) -> Step {
  // The bytes are added first, since they don't have to wait for the step before.
  steps[Int(byte_values[first]) + Int(byte_values[second]) + Int(pending)]
}

// Returns the Pending that has these six digits.
pub fn pending_of(digits: u64) -> Pending { Pending(word.value(digits << 8)) }

// Returns what's pending when four digits are held back, and none have been carried down.
pub inline fn holding(held: u8) -> Pending { holdings[held] }

const holdings: List<Pending> = List.filled_by(0b1010 + 1, held => pending_of(u64(held) << 2))

// Returns the four digits that the last step held back, plus `extra`, with a carry up above them.
pub inline fn finish(pending: Pending, extra: Int) -> u64 {
  require 0 <= extra <= 3

  endings[pending][extra]
}

const endings: List<[u8; 4]> = List.filled_by(932 + 1, pending => {
  // A step that adds nothing moves the six pending digits into the finished ones.
  digits = u64(step(Pending(pending), 0, 0).digits >> 2)
  [ending(digits, 0), ending(digits, 1), ending(digits, 2), ending(digits, 3)]
})

fn ending(pending: u64, extra: u64) -> u8 {
  // The two places below a number's end are worth F(1) = 1 and F(0) = 0.
  carried_down = (pending >> 1) & 1
  (_, digits) = word.digits_of(word.value(pending >> 2) + carried_down + extra)
  u8(digits)
}
