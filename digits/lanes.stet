// The tables that repair a long sum 128 digits at a time: two in each of a block's 64 bytes.
//
// A step is like one in window.stet, with the same rules and the same six pending digits, but it
// adds two digits of each number and not eight. Then a window's value is below 64, so its table
// fits in a vector register, and one instruction looks it up for every lane.
//
//     |  1  |    2     |    4    |   2   |
//       up    finished    held      down
//                          |added|
//
// A lane can't wait to be told what the byte above it passes down. But the pending digits have an
// order that every step keeps, and three steps bring them all to within one place in that order. So
// each lane has only two starts to try, and one binary addition tells every lane which is right.
import masks
import ../proofs/passes
import ../proofs/strings { joined }
import ./block { Block, Lanes }
import ./window { Pending }
import ./word
import ./words

part proofs/lanes, proofs/lanes_run

// The pending digits that can occur. They're sorted by what they'd be worth if each place were
// worth -1 / phi times the one below it.
const pending_order: [u64; 16] = [
  0b100010, 0b000010, 0b010010, 0b101000, 0b001000, 0b100000, 0b000000, 0b010000,
  0b100100, 0b000100, 0b010100, 0b101001, 0b001001, 0b100001, 0b000001, 0b010001,
]

// A state's low six bits are what its pending digits are worth in the next window. Its top two are
// the digits that were just finished, with 11 standing for 00 and a carry up.
fn state_of(pending: u64) -> u8 { u8(word.value(pending << 2)) }

const first_state = state_of(pending_order[0])

// The state that follows a window of each value.
const steps: Lanes = table_of(value => {
  (_, window) = word.digits_of(value)
  u8(min(window >> 6, 0b11) << 6) | state_of(window & 0b11_1111)
})

// The state that's next in order after each one.
const successors: Lanes = table_of(value => {
  place = pending_order.find_where(digits => state_of(digits) == value) else 0
  state_of(pending_order[min(place + 1, 15)])
})

// Each state, as window.stet would have it.
const pendings: List<Pending> =
  List.filled_by(64, state => window.pending_of((word.digits_of(u64(state)).1 >> 2) & 0b11_1111))

fn table_of(entry: fn(u64) -> u8) -> Lanes {
  var entries: Lanes = [0; 64]
  for i in 0..64 { entries[i] = entry(u64(i)) }
  entries
}

// What two digits of each number are worth in the window, with the first number's in the low bits.
const pair_values: [u8; 16] = [0, 3, 5, 8, 3, 6, 8, 11, 5, 8, 10, 13, 8, 11, 13, 16]

// What the first pass knows about the blocks that it has done. The last lane passes on its lowest
// possible state if `is_next` is 0, and the one after that if it's 1.
pub type Descent { lowest: Lanes, is_next: u64 }

pub inline fn Descent.new() -> Descent {
  claim result.is_valid(), result.state() == 0

  Descent { lowest: [0; 64], is_next: 0 }
}

// Adds the next two blocks down. The first has no 11 in an aligned pair of digits, and the second
// may have any digits. Returns the finished digits, which belong four places higher, and in which
// an aligned 11 stands for 100.
pub inline fn Descent.add(edit self, first: Block, second: Block) -> Block {
  spec from = old self
  proved require from.is_valid(), every k in 0..8 { has_no_aligned_11(first[k]) }
  claim @is_valid(), is_run(from.state(), first, second, result, @state())

  trials = @try_both_starts(first, second)
  starts_high = @choose_starts(trials)
  finished = trials.finished_digits(starts_high)
  proof trials_make_a_run(from, first, second, trials, starts_high, self, finished)
  finished
}

// Each lane's state after each of its four steps, from the `low` start and from the `high` one.
// `lowest` is the least state that it could pass on, whatever its start.
type Trials { lowest: Lanes, low: [Lanes; 4], high: [Lanes; 4] }

// A lane's low start is the lowest state that the lane above it could pass on, and its high start
// is the next one in order.
inline fn Descent.try_both_starts(self, first: Block, second: Block) -> Trials {
  claim result.are_of(self, first, second)

  inputs = step_inputs(first, second)
  lowest = lowest_ends(inputs)
  prove every k in 0..64 { lowest[k] == lane(first, second, k).lowest() }

  var low: Lanes = [0; 64], high: Lanes = [0; 64]
  for k in 0..64 {
    low[k] = if k == 0 { @lowest[63] } else { lowest[k - 1] }
  }

  for k in 0..64 { high[k] = successors[low[k] & 63] }

  var low_steps = [low; 4], high_steps = [high; 4]
  for j in 0..4 {
    invariant has_tried_both(self, first, second, j, low, high)

    (low, high) = (step(low, inputs[j]), step(high, inputs[j]))
    (low_steps[j], high_steps[j]) = (low, high)
  }

  Trials { lowest, low: low_steps, high: high_steps }
}

// Takes the first state in order through each lane's last three steps.
inline fn lowest_ends(inputs: [Lanes; 4]) -> Lanes {
  claim every k in 0..64 {
    result[k] == after_three(first_state, inputs[1][k], inputs[2][k], inputs[3][k])
  }

  var lowest: Lanes = [first_state; 64]
  for j in 1..4 { lowest = step(lowest, inputs[j]) }
  lowest
}

// Returns a bit for each lane that starts high, and keeps what the last lane passes on.
//
// A lane starts high if the one above it passes on more than its lowest state. Some always do, and
// some only if they start high themselves. That's how a carry behaves, so an addition finds them.
inline fn Descent.choose_starts(edit self, trials: Trials) -> u64 {
  proved require @is_next <= 1
  claim trials.are_chosen(old self, result, self)

  always = masks.bitmask_x64(k => (trials.low[3][k] ^ trials.lowest[k]) & 63 != 0)
  if_high = masks.bitmask_x64(k => (trials.high[3][k] ^ trials.lowest[k]) & 63 != 0)
  proof choices_are_carried(trials, always, if_high, @is_next)
  starts_high = (if_high +% always +% @is_next) ^ if_high ^ always
  @is_next = (always | (if_high & starts_high)) >> 63
  @lowest = trials.lowest
  starts_high
}

// Gathers the two digits that each step finished, from the trial that had the lane's true start.
inline fn Trials.finished_digits(self, starts_high: u64) -> Block {
  claim every k in 0..64 { block.byte(result, 63 - k) == @finished(starts_high, k, 4) }

  var finished: Block = [0; 8]
  for j in 0..4 {
    invariant every k in 0..64 { block.byte(finished, k) == @finished(starts_high, k, j) }

    var states: Lanes = [0; 64]
    for k in 0..64 {
      states[k] = if (starts_high >> k) & 1 == 1 { @high[j][k] } else { @low[j][k] }
    }

    finished = with_pairs(finished, block.of_bytes(states), j)
  }

  block.of_bytes(block.reversed(block.bytes(finished)))
}

// Puts each state's top two digits into pair j of its lane's byte, counting from the highest pair.
inline fn with_pairs(finished: Block, states: Block, j: Int) -> Block {
  require 0 <= j < 4
  claim every k in 0..64 {
    block.byte(result, k) == block.byte(finished, k) | ((block.byte(states, k) & 0xc0) >> (2 * j))
  } by {
    pair_is_merged(finished[k / 8], states[k / 8], k % 8, j)
  }

  var merged: Block = [0; 8]
  for k in 0..8 {
    merged[k] = finished[k] | ((states[k] >> (2 * j)) & (0xc0c0_c0c0_c0c0_c0c0 >> (2 * j)))
  }

  merged
}

// Returns the six digits that the last block left pending.
pub inline fn Descent.pending(self) -> Pending {
  claim result == pending_in(@state())

  lowest = @lowest[63] & 63
  pendings[if @is_next == 1 { successors[lowest] & 63 } else { lowest }]
}

inline fn step(states: Lanes, inputs: Lanes) -> Lanes {
  claim every k in 0..64 { result[k] == next_state(states[k], inputs[k]) }

  var next: Lanes = [0; 64]
  for k in 0..64 { next[k] = steps[(states[k] +% inputs[k]) & 63] }
  next
}

// Returns what each of a byte's four steps adds, with the highest byte in the first lane.
inline fn step_inputs(first: Block, second: Block) -> [Lanes; 4] {
  claim every j in 0..4 {
    every k in 0..64 { result[j][k] == lane(first, second, k).input(j) }
  }

  var even_pairs: Block = [0; 8], odd_pairs: Block = [0; 8]
  for k in 0..8 {
    even_pairs[k] = (first[k] & low_pairs) | ((second[k] <<% 2) & ~low_pairs)
    odd_pairs[k] = ((first[k] >> 2) & low_pairs) | (second[k] & ~low_pairs)
  }

  even = block.reversed(block.bytes(even_pairs))
  odd = block.reversed(block.bytes(odd_pairs))
  var inputs = [even; 4]
  for k in 0..64 {
    invariant every j in 0..4 {
      every i in 0..k { inputs[j][i] == lane(first, second, i).input(j) }
    }

    proof pairs_are_gathered(first[(63 - k) / 8], second[(63 - k) / 8], (63 - k) % 8)
    inputs[0][k] = pair_values[odd[k] >> 4]
    inputs[1][k] = pair_values[even[k] >> 4]
    inputs[2][k] = pair_values[odd[k] & 15]
    inputs[3][k] = pair_values[even[k] & 15]
  }

  inputs
}

const low_pairs: u64 = 0x3333_3333_3333_3333
