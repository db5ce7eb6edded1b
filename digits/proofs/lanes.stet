// Shows that the lanes do what one step after another would do, and that those steps are right.
part of lanes

spec fn next_state(state: u8, input: u8) -> u8 { steps[(state +% input) & 63] }

spec fn successor(state: u8) -> u8 { successors[state & 63] }

// Each state's place in the order, or 16 if it can't occur.
const places: Lanes = table_of(value => {
  u8(pending_order.find_where(digits => state_of(digits) == value) else 16)
})

const ordered_states: List<u8> = pending_order.map(state_of)

spec fn place(state: u8) -> Int { places[state & 63] }

// What a step can add, given that the first number has no 11 there.
spec fn is_input(input: u8) -> Bool { input is 0 | 3 | 5 | 6 | 8 | 10 | 11 | 13 }

proof fn states_are_ordered(state: u8) {
  require place(state) < 16
  claim ordered_states[place(state)] == state & 63
  claim successor(state) == ordered_states[min(place(state) + 1, 15)], successor(state) < 64
  claim place(successor(state)) == min(place(state) + 1, 15)
}

proof fn low_bits_decide(state: u8, input: u8) {
  claim next_state(state, input) == next_state(state & 63, input)
}

proof fn step_keeps_order(low: u8, high: u8, input: u8) {
  require place(low) <= place(high) < 16, is_input(input)
  claim place(next_state(low, input)) <= place(next_state(high, input)) < 16

  states_are_ordered(low)
  states_are_ordered(high)
  low_bits_decide(low, input)
  prove every a in 0..16 {
    every b in 0..16 {
      every n in 0..14 {
        a > b
          or not is_input(u8(n))
          or place(next_state(ordered_states[a], u8(n)))
            <= place(next_state(ordered_states[b], u8(n)))
            < 16
      }
    }
  }
}

spec fn after_three(state: u8, a: u8, b: u8, c: u8) -> u8 {
  next_state(next_state(next_state(state, a), b), c)
}

proof fn three_steps_keep_order(low: u8, high: u8, a: u8, b: u8, c: u8) {
  require place(low) <= place(high) < 16, is_input(a), is_input(b), is_input(c)
  claim place(after_three(low, a, b, c)) <= place(after_three(high, a, b, c)) < 16

  step_keeps_order(low, high, a)
  step_keeps_order(next_state(low, a), next_state(high, a), b)
  step_keeps_order(next_state(next_state(low, a), b), next_state(next_state(high, a), b), c)
}

spec fn is_narrow(a: u8, b: u8, c: u8) -> Bool {
  not (is_input(a) and is_input(b) and is_input(c))
    or place(after_three(ordered_states[15], a, b, c))
      <= place(after_three(first_state, a, b, c)) + 1
}

// Three steps take any state to where they take the first one, or to the state after that.
proof fn three_steps_narrow(state: u8, a: u8, b: u8, c: u8) {
  require place(state) < 16, is_input(a), is_input(b), is_input(c)

  spec (lowest, end) = (after_three(first_state, a, b, c), after_three(state, a, b, c))
  claim place(lowest) <= place(end) < 16
  claim end & 63 == if place(end) == place(lowest) { lowest & 63 } else { successor(lowest) }

  prove every x in 0..14 {
    every y in 0..14 {
      every z in 0..14 { is_narrow(u8(x), u8(y), u8(z)) }
    }
  }

  three_steps_keep_order(first_state, state, a, b, c)
  three_steps_keep_order(state, ordered_states[15], a, b, c)
  states_are_ordered(lowest)
  states_are_ordered(end)
}

// The byte of each number that one lane adds.
spec data Lane { first: u8, second: u8 }

spec fn lane(first: Block, second: Block, k: Int) -> Lane {
  require 0 <= k < 64

  Lane { first: block.byte(first, 63 - k), second: block.byte(second, 63 - k) }
}

spec fn Lane.input(self, j: Int) -> u8 {
  require 0 <= j < 4

  pair_values[((@first >> (6 - 2 * j)) & 3) | (((@second >> (6 - 2 * j)) & 3) << 2)]
}

spec fn Lane.is_valid(self) -> Bool { @first & (@first >> 1) & 0x55 == 0 }

spec fn Lane.after(self, state: u8, count: Int) -> u8 {
  require 0 <= count <= 4
  decreases count

  if count == 0 { state } else { next_state(@after(state, count - 1), @input(count - 1)) }
}

spec fn Lane.lowest(self) -> u8 { after_three(first_state, @input(1), @input(2), @input(3)) }

// Whether the lane passes on more than its lowest state.
spec fn Lane.ends_high(self, state: u8) -> Bool { (@after(state, 4) ^ @lowest()) & 63 != 0 }

// The digits that the lane's first `count` steps finish.
spec fn Lane.finished(self, state: u8, count: Int) -> u8 {
  require 0 <= count <= 4
  decreases count

  if count == 0 { return 0 }
  @finished(state, count - 1) | ((@after(state, count) & 0xc0) >> (2 * count - 2))
}

proof fn lane_has_two_ends(added: Lane, low: u8) {
  require added.is_valid(), place(low) < 16

  spec (lowest, high) = (added.lowest(), successor(low))
  claim place(lowest) < 16, not added.ends_high(low) or added.ends_high(high)
  claim added.after(low, 4) & 63 == chosen(lowest, added.ends_high(low))
  claim added.after(high, 4) & 63 == chosen(lowest, added.ends_high(high))

  prove every j in 0..4 { is_input(added.input(j)) } by bits
  (first, a, b, c) = (added.input(0), added.input(1), added.input(2), added.input(3))
  prove added.after(high, 4) == after_three(next_state(high, first), a, b, c)
  step_keeps_order(low, high, first)
  three_steps_keep_order(next_state(low, first), next_state(high, first), a, b, c)
  three_steps_narrow(next_state(low, first), a, b, c)
  three_steps_narrow(next_state(high, first), a, b, c)
  prove added.ends_high(low) == (added.after(low, 4) & 63 != lowest & 63)
  prove added.ends_high(high) == (added.after(high, 4) & 63 != lowest & 63)
}

spec fn chosen(lowest: u8, is_high: Bool) -> u8 {
  if is_high { successor(lowest) } else { lowest & 63 }
}

proof fn lane_ignores_top_bits(added: Lane, state: u8) {
  claim every count in 1..5 { added.after(state, count) == added.after(state & 63, count) }
  claim added.finished(state, 4) == added.finished(state & 63, 4)
}

pub spec fn Descent.is_valid(self) -> Bool { @is_next <= 1 and place(@lowest[63]) < 16 }

pub spec fn Descent.state(self) -> u8 { chosen(@lowest[63], @is_next == 1) }

// The state that lane k would start in if it waited for the lane before it.
spec fn start_of(state: u8, first: Block, second: Block, k: Int) -> u8 {
  require 0 <= k <= 64
  decreases k

  if k == 0 { return state }
  lane(first, second, k - 1).after(start_of(state, first, second, k - 1), 4) & 63
}

// These are the digits and the last state that the lanes would give if they went one at a time.
pub spec fn is_run(state: u8, first: Block, second: Block, finished: Block, end: u8) -> Bool {
  opaque
  end == start_of(state, first, second, 64) and every k in 0..64 {
    block.byte(finished, 63 - k)
      == lane(first, second, k).finished(start_of(state, first, second, k), 4)
  }
}

pub spec fn has_no_aligned_11(word: u64) -> Bool { word & (word >> 1) & 0x5555_5555_5555_5555 == 0 }

proof fn byte_has_no_11(word: u64, index: Int) {
  require 0 <= index < 8, has_no_aligned_11(word)
  claim u8.wrap(word >> (8 * index)) & (u8.wrap(word >> (8 * index)) >> 1) & 0x55 == 0 by bits
}

// The lower of the two states that lane k may start in.
spec fn Descent.low(self, first: Block, second: Block, k: Int) -> u8 {
  require 0 <= k <= 64

  if k == 0 { @lowest[63] } else { lane(first, second, k - 1).lowest() }
}

// Each lane has taken `count` steps from both of the states that it may start in.
spec fn has_tried_both(
  from: Descent,
  first: Block,
  second: Block,
  count: Int,
  lows: Lanes,
  highs: Lanes,
) -> Bool {
  require 0 <= count <= 4

  every k in 0..64 {
    (added, low) = (lane(first, second, k), from.low(first, second, k))
    lows[k] == added.after(low, count) and highs[k] == added.after(successor(low), count)
  }
}

spec fn Trials.are_of(self, from: Descent, first: Block, second: Block) -> Bool {
  (every k in 0..64 { @lowest[k] == lane(first, second, k).lowest() }) and every j in 0..4 {
    has_tried_both(from, first, second, j + 1, @low[j], @high[j])
  }
}

// Lane k's state after step j, from one of its two starts.
spec fn Trials.state(self, is_high: Bool, k: Int, j: Int) -> u8 {
  require 0 <= k < 64, 0 <= j < 4

  if is_high { @high[j][k] } else { @low[j][k] }
}

spec fn Trials.ends_high(self, is_high: Bool, k: Int) -> Bool {
  require 0 <= k < 64

  (@state(is_high, k, 3) ^ @lowest[k]) & 63 != 0
}

// The digits that lane k's first `count` steps finish, from the start that was chosen for it.
spec fn Trials.finished(self, starts_high: u64, k: Int, count: Int) -> u8 {
  require 0 <= k < 64, 0 <= count <= 4
  decreases count

  if count == 0 { return 0 }
  pair = @state(has_bit(starts_high, k), k, count - 1) & 0xc0
  @finished(starts_high, k, count - 1) | (pair >> (2 * count - 2))
}

// Whether lane k starts high. Lane 64 is the next block's first.
spec fn is_high_at(starts_high: u64, is_next: u64, k: Int) -> Bool {
  if k == 64 { is_next == 1 } else { has_bit(starts_high, k) }
}

// The lane after lane k starts high just if this one ends high, so long as its trials kept their
// order.
spec fn Trials.passes_on(self, starts_high: u64, is_next: u64, k: Int) -> Bool {
  require 0 <= k < 64

  (@ends_high(false, k) and not @ends_high(true, k))
    or is_high_at(starts_high, is_next, k + 1) == @ends_high(has_bit(starts_high, k), k)
}

spec fn Trials.are_chosen(self, from: Descent, starts_high: u64, to: Descent) -> Bool {
  has_bit(starts_high, 0) == (from.is_next == 1)
    and to.lowest == @lowest
    and to.is_next <= 1
    and every k in 0..64 { @passes_on(starts_high, to.is_next, k) }
}

proof fn choice_is_carried(always: u64, if_high: u64, is_next: u64, k: Int) {
  require is_next <= 1, 0 <= k < 64

  spec starts_high = (if_high +% always +% is_next) ^ if_high ^ always
  spec last = (always | (if_high & starts_high)) >> 63
  claim (has_bit(always, k) and not has_bit(if_high, k))
    or is_high_at(starts_high, last, k + 1)
      == has_bit(if has_bit(starts_high, k) { if_high } else { always }, k) by bits
}

proof fn choices_are_carried(trials: Trials, always: u64, if_high: u64, is_next: u64) {
  require is_next <= 1
  require every k in 0..64 { has_bit(always, k) == trials.ends_high(false, k) }
  require every k in 0..64 { has_bit(if_high, k) == trials.ends_high(true, k) }

  spec starts_high = (if_high +% always +% is_next) ^ if_high ^ always
  spec last = (always | (if_high & starts_high)) >> 63
  claim has_bit(starts_high, 0) == (is_next == 1) by bits
  claim every k in 0..64 { trials.passes_on(starts_high, last, k) } by {
    choice_is_carried(always, if_high, is_next, k)
  }
}

// The binary addition gives each lane the start that it would have waited for.
proof fn starts_are_right(
  from: Descent,
  first: Block,
  second: Block,
  trials: Trials,
  starts_high: u64,
  to: Descent,
  count: Int,
) {
  require from.is_valid(), 0 <= count <= 64, every k in 0..8 { has_no_aligned_11(first[k]) }
  require trials.are_of(from, first, second), trials.are_chosen(from, starts_high, to)
  decreases count
  claim place(from.low(first, second, count)) < 16
  claim start_of(from.state(), first, second, count)
    == chosen(from.low(first, second, count), is_high_at(starts_high, to.is_next, count))

  if count > 0 {
    starts_are_right(from, first, second, trials, starts_high, to, count - 1)
    (added, low) = (lane(first, second, count - 1), from.low(first, second, count - 1))
    lane_has_two_ends(added, low)
    lane_ignores_top_bits(added, low)
    prove has_tried_both(from, first, second, 4, trials.low[3], trials.high[3])
    prove trials.passes_on(starts_high, to.is_next, count - 1)
  }
}

// A trial from a lane's true start finishes the lane's true digits.
proof fn trial_is_finished(
  trials: Trials,
  starts_high: u64,
  k: Int,
  added: Lane,
  start: u8,
  count: Int,
) {
  require 0 <= k < 64, 0 <= count <= 4
  require every j in 0..4 {
    trials.state(has_bit(starts_high, k), k, j) == added.after(start, j + 1)
  }

  decreases count
  claim trials.finished(starts_high, k, count) == added.finished(start, count)

  if count > 0 {
    trial_is_finished(trials, starts_high, k, added, start, count - 1)
  }
}

// Descent.add's three phases do what the lanes would do one at a time.
proof fn trials_make_a_run(
  from: Descent,
  first: Block,
  second: Block,
  trials: Trials,
  starts_high: u64,
  to: Descent,
  finished: Block,
) {
  require from.is_valid(), every k in 0..8 { has_no_aligned_11(first[k]) }
  require trials.are_of(from, first, second), trials.are_chosen(from, starts_high, to)
  require every k in 0..64 {
    block.byte(finished, 63 - k) == trials.finished(starts_high, k, 4)
  }

  claim to.is_valid(), is_run(from.state(), first, second, finished, to.state())

  starts_are_right(from, first, second, trials, starts_high, to, 64)
  prove every k in 0..64 {
    trials.finished(starts_high, k, 4)
      == lane(first, second, k).finished(start_of(from.state(), first, second, k), 4)
  } by {
    starts_are_right(from, first, second, trials, starts_high, to, k)
    (added, low) = (lane(first, second, k), from.low(first, second, k))
    lane_ignores_top_bits(added, low)
    trial_is_finished(
      trials,
      starts_high,
      k,
      added,
      if has_bit(starts_high, k) { successor(low) } else { low },
      4,
    )
  }
}

proof fn pair_is_merged(finished: u64, states: u64, index: Int, j: Int) {
  require 0 <= index < 8, 0 <= j < 4

  spec merged = finished | ((states >> (2 * j)) & (0xc0c0_c0c0_c0c0_c0c0 >> (2 * j)))
  claim u8.wrap(merged >> (8 * index))
    == u8.wrap(finished >> (8 * index))
      | ((u8.wrap(states >> (8 * index)) & 0xc0) >> (2 * j)) by bits
}

proof fn pairs_are_gathered(first: u64, second: u64, index: Int) {
  require 0 <= index < 8

  spec added = Lane { first: u8.wrap(first >> (8 * index)), second: u8.wrap(second >> (8 * index)) }
  spec even = u8.wrap(((first & low_pairs) | ((second <<% 2) & ~low_pairs)) >> (8 * index))
  spec odd = u8.wrap((((first >> 2) & low_pairs) | (second & ~low_pairs)) >> (8 * index))
  claim added.input(0) == pair_values[odd >> 4], added.input(1) == pair_values[even >> 4] by bits
  claim added.input(2) == pair_values[odd & 15], added.input(3) == pair_values[even & 15] by bits
}
