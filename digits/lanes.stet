// The tables that repair a long sum 128 digits at a time: two in each of a block's 64 bytes.
//
// A step is like one in window.stet, with the same rules and the same six pending digits, but it
// adds two digits of each number and not eight. Then a window's value is below 64, so its table
// fits in a vector register, and one instruction looks it up for every lane.
//
//     |  1  |    2     |    4    |   2   |
//       up    finished    held      down
//                          |added|
//
// A lane can't wait to be told what the byte above it passes down. But the pending digits have an
// order that every step keeps, and three steps bring them all to within one place in that order. So
// each lane has only two starts to try, and one binary addition tells every lane which is right.
import masks
import ../proofs/passes
import ../proofs/strings { joined }
import ./block { Block, Lanes }
import ./window { Pending }
import ./word
import ./words

part proofs/lanes, proofs/lanes_run

// The pending digits that can occur. They're sorted by what they'd be worth if each place were
// worth -1 / phi times the one below it.
const pending_order: [u64; 16] = [
  0b100010, 0b000010, 0b010010, 0b101000, 0b001000, 0b100000, 0b000000, 0b010000,
  0b100100, 0b000100, 0b010100, 0b101001, 0b001001, 0b100001, 0b000001, 0b010001,
]

// A state's low six bits are what its pending digits are worth in the next window. Its top two are
// the digits that were just finished, with 11 standing for 00 and a carry up.
fn state_of(pending: u64) -> u8 { u8(word.value(pending << 2)) }

const first_state = state_of(pending_order[0])

// The state that follows a window of each value.
const steps: Lanes = table_of(value => {
  (_, window) = word.digits_of(value)
  u8(min(window >> 6, 0b11) << 6) | state_of(window & 0b11_1111)
})

// The state that's next in order after each one.
const successors: Lanes = table_of(value => {
  place = pending_order.find_where(digits => state_of(digits) == value) else 0
  state_of(pending_order[min(place + 1, 15)])
})

// Each state, as window.stet would have it.
const pendings: List<Pending> =
  List.filled_by(64, state => window.pending_of((word.digits_of(u64(state)).1 >> 2) & 0b11_1111))

fn table_of(entry: fn(u64) -> u8) -> Lanes {
  var entries: Lanes = [0; 64]
  for i in 0..64 { entries[i] = entry(u64(i)) }
  entries
}

// What two digits of each number are worth in the window, with the first number's in the low bits.
const pair_values: [u8; 16] = [0, 3, 5, 8, 3, 6, 8, 11, 5, 8, 10, 13, 8, 11, 13, 16]

// What the first pass knows about the blocks that it has done. The last lane passes on its lowest
// possible state if `is_next` is 0, and the one after that if it's 1.
pub type Descent { lowest: Lanes, is_next: u64 }

pub inline fn Descent.new() -> Descent {
  claim result.is_valid(), result.state() == 0

  Descent { lowest: [0; 64], is_next: 0 }
}

// Adds the next two blocks down. The first has no 11 in an aligned pair of digits, and the second
// may have any digits. Returns the finished digits, which belong four places higher, and in which
// an aligned 11 stands for 100.
pub inline fn Descent.add(edit self, first: Block, second: Block) -> Block {
  spec from = old self
  proved require from.is_valid(), every k in 0..8 { has_no_aligned_11(first[k]) }
  claim @is_valid(), is_run(from.state(), first, second, result, @state())

  inputs = step_inputs(first, second)

  var lowest: Lanes = [first_state; 64]
  for j in 1..4 { lowest = step(lowest, inputs[j]) }
  prove every k in 0..64 { lowest[k] == lane(first, second, k).lowest() }

  var low: Lanes = [0; 64], high: Lanes = [0; 64]
  for k in 0..64 {
    low[k] = if k == 0 { @lowest[63] } else { lowest[k - 1] }
  }

  for k in 0..64 { high[k] = successors[low[k] & 63] }

  var low_steps = [low; 4], high_steps = [high; 4]
  for j in 0..4 {
    invariant has_tried_both(from, first, second, j, low, high)
    invariant every i in 0..j {
      has_tried_both(from, first, second, i + 1, low_steps[i], high_steps[i])
    }

    (low, high) = (step(low, inputs[j]), step(high, inputs[j]))
    (low_steps[j], high_steps[j]) = (low, high)
  }

  // A lane starts high if the one above it passes on more than its lowest state.
  always = masks.bitmask_x64(k => (low[k] ^ lowest[k]) & 63 != 0)
  if_high = masks.bitmask_x64(k => (high[k] ^ lowest[k]) & 63 != 0)
  starts_high = (if_high +% always +% @is_next) ^ if_high ^ always
  @is_next = (always | (if_high & starts_high)) >> 63
  @lowest = lowest
  proof starts_are_right(from, first, second, always, if_high, 64)

  var finished: Block = [0; 8]
  for j in 0..4 {
    invariant every k in 0..64 {
      block.byte(finished, k)
        == lane(first, second, k).finished(start_of(from.state(), first, second, k), j)
    }

    var states: Lanes = [0; 64]
    for k in 0..64 {
      states[k] = if (starts_high >> k) & 1 == 1 { high_steps[j][k] } else { low_steps[j][k] }
    }

    prove every k in 0..64 {
      states[k] == lane(first, second, k).after(start_of(from.state(), first, second, k), j + 1)
    } by {
      starts_are_right(from, first, second, always, if_high, k)
      lane_ignores_top_bits(lane(first, second, k), from.low(first, second, k))
    }

    words = block.of_bytes(states)
    spec before = finished
    for k in 0..8 {
      finished[k] |= (words[k] >> (2 * j)) & (0xc0c0_c0c0_c0c0_c0c0 >> (2 * j))
    }

    prove every k in 0..64 {
      block.byte(finished, k) == block.byte(before, k) | ((states[k] & 0xc0) >> (2 * j))
    } by {
      pair_is_merged(before[k / 8], words[k / 8], k % 8, j)
    }
  }

  block.of_bytes(block.reversed(block.bytes(finished)))
}

// Returns the six digits that the last block left pending.
pub inline fn Descent.pending(self) -> Pending {
  claim result == pending_in(@state())

  lowest = @lowest[63] & 63
  pendings[if @is_next == 1 { successors[lowest] & 63 } else { lowest }]
}

inline fn step(states: Lanes, inputs: Lanes) -> Lanes {
  claim every k in 0..64 { result[k] == next_state(states[k], inputs[k]) }

  var next: Lanes = [0; 64]
  for k in 0..64 { next[k] = steps[(states[k] +% inputs[k]) & 63] }
  next
}

// Returns what each of a byte's four steps adds, with the highest byte in the first lane.
inline fn step_inputs(first: Block, second: Block) -> [Lanes; 4] {
  claim every j in 0..4 {
    every k in 0..64 { result[j][k] == lane(first, second, k).input(j) }
  }

  var even_pairs: Block = [0; 8], odd_pairs: Block = [0; 8]
  for k in 0..8 {
    even_pairs[k] = (first[k] & low_pairs) | ((second[k] <<% 2) & ~low_pairs)
    odd_pairs[k] = ((first[k] >> 2) & low_pairs) | (second[k] & ~low_pairs)
  }

  even = block.reversed(block.bytes(even_pairs))
  odd = block.reversed(block.bytes(odd_pairs))
  var inputs = [even; 4]
  for k in 0..64 {
    invariant every j in 0..4 {
      every i in 0..k { inputs[j][i] == lane(first, second, i).input(j) }
    }

    proof pairs_are_gathered(first[(63 - k) / 8], second[(63 - k) / 8], (63 - k) % 8)
    inputs[0][k] = pair_values[odd[k] >> 4]
    inputs[1][k] = pair_values[even[k] >> 4]
    inputs[2][k] = pair_values[odd[k] & 15]
    inputs[3][k] = pair_values[even[k] & 15]
  }

  inputs
}

const low_pairs: u64 = 0x3333_3333_3333_3333
