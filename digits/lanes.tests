import ./rules { rewritten, spare }

// The two digits of each number that a step can add. The first number's aren't 11.
const pairs: List<Int> = List.filled_by(16, n => n).filter(n => n & 3 != 3)

fn after(state: u8, pair: Int) -> u8 { steps[(state & 63) + pair_values[pair]] }

fn place_in_order(state: u8) -> Int {
  pending_order.find_where(digits => state_of(digits) == state & 63)
    else panic("this state shouldn't occur")
}

// Returns the two finished digits, with the carry up above them.
fn finished_by(state: u8) -> Int {
  if state >> 6 == 0b11 { 0b100 } else { state >> 6 }
}

test "every possible step gives what the two rules give" {
  for held in pending_order {
    for pair in pairs {
      var columns = [0; 24]
      for i in 0..6 { columns[spare + 2 + i] += Int((held >> i) & 1) }
      for i in 0..4 { columns[spare + 2 + i % 2] += (pair >> i) & 1 }

      state = after(state_of(held), pair)
      pending = Int(pending_order[place_in_order(state)])
      expect rewritten(columns) == ((finished_by(state) << 6) | pending) << spare
    }
  }
}

test "a step keeps the states in order" {
  for place in 0..15 {
    low = state_of(pending_order[place])
    expect place_in_order(successors[low]) == place + 1
    for pair in pairs {
      expect place_in_order(after(low, pair)) <= place_in_order(after(successors[low], pair))
    }
  }
}

test "any three steps bring the first and last states to within one place" {
  var ends = Set.of([(first_state, state_of(pending_order[15]))])
  for _ in 0..3 {
    ends = Set.of(ends.keys()
      .flat_map(((low, high)) => { pairs.map(pair => (after(low, pair), after(high, pair))) }))
  }

  for (low, high) in ends { expect place_in_order(high) - place_in_order(low) <= 1 }
}

test "a carry up always finds a free place, and no carry from a 11 can reach another" {
  rules.check_every_run(
    width: 2,
    steps_from: state => pairs.map(
      pair => (finished_by(after(u8(state), pair)), Int(after(u8(state), pair) & 63))
    ),
    finish: (state, extra) => window.finish(pendings[state], extra),
  )
}
