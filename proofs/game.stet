// Wythoff's theorem: the positions that lose by the game's rules are those of his formula.
part of wythoff

// The smaller pile is phi times the difference, rounded down.
spec fn fits_formula(x: Int, y: Int) -> Bool { golden.is_floor((x - y).abs(), min(x, y)) }

spec fn floor_phi(n: Int) -> Int {
  claim max(n, 0) <= result <= 2 * max(n, 0)

  if n <= 0 { return 0 }
  guess = floor_phi(n - 1) + 1
  if is_positive(guess + 1, -n) { guess } else { guess + 1 }
}

proof fn floor_is_unique(n: Int, m: Int) {
  require n >= 0
  claim golden.is_floor(n, m) == (m == floor_phi(n))

  floor_is_found(n)
  golden.sum_is_positive(m + 1, -n, floor_phi(n) - m - 1, 0)
  golden.sum_is_positive(floor_phi(n) + 1, -n, m - floor_phi(n) - 1, 0)
}

proof fn floor_is_found(n: Int) {
  require n >= 0
  decreases n
  claim golden.is_floor(n, floor_phi(n))

  if n > 0 {
    floor_is_found(n - 1)
    golden.sum_is_positive(floor_phi(n - 1) + 1, -n, -1, 1)
    golden.sum_is_positive(floor_phi(n - 1) + 1, 1 - n, 2, -1)
  }
}

proof fn floor_grows(m: Int, n: Int) {
  require m >= 0, n >= 0
  claim if m < n { floor_phi(m) < floor_phi(n) }
}

// If x is a little above m phi, it's the larger pile in a losing position with m. Otherwise it's a
// little below (m + 1) phi, and it's the smaller.
spec fn partner_of(x: Int) -> Int {
  m = floor_phi(x) - x
  if is_positive(x + 1, -m - 1) { x + m + 1 } else { m }
}

proof fn partner_is_unique(x: Int, y: Int) {
  require x >= 0, y >= 0
  claim fits_formula(x, y) == (y == partner_of(x))

  partner_fits(x)
  if fits_formula(x, y) {
    other = partner_of(x)
    floor_is_unique((x - y).abs(), min(x, y))
    floor_grows((x - y).abs(), (x - other).abs())
    floor_grows((x - other).abs(), (x - y).abs())
    if y < x <= other { is_not_in_both(x, y, other - x) }
    if other < x <= y { is_not_in_both(x, other, y - x) }
  }
}

proof fn partner_fits(x: Int) {
  require x >= 0
  claim partner_of(x) >= 0, fits_formula(x, partner_of(x))

  floor_is_found(x)
  m = floor_phi(x) - x
  golden.has_a_sign(x, -m - 1)
}

// No pile but the empty one is both a smaller and a larger pile.
proof fn is_not_in_both(x: Int, m: Int, n: Int) {
  require 0 <= m < x, n >= 0, golden.is_floor(x - m, m)
  claim not golden.is_floor(n, x)

  golden.has_a_sign(x, -m)
  golden.sum_is_positive(x, -m, 0, m - n)
  golden.sum_is_positive(-x - 1, m + 1, x + 1, -n)
}

// How many counters a move of this kind has to take to leave a position that fits the formula.
// There's no such move unless that's positive.
spec fn count_to_win(x: Int, y: Int, from: Piles) -> Int {
  match from {
    :first => x - partner_of(y)
    :second => y - partner_of(x)
    :both => min(x, y) - floor_phi((x - y).abs())
  }
}

proof fn count_is_unique(x: Int, y: Int, from: Piles, count: Int) {
  require x >= 0, y >= 0

  spec left = left_after(x, y, from, count)
  claim (left.0 >= 0 and left.1 >= 0 and fits_formula(left.0, left.1))
    == (count == count_to_win(x, y, from))

  if x >= count { partner_is_unique(y, x - count) }
  if y >= count { partner_is_unique(x, y - count) }
  floor_is_unique((x - y).abs(), min(x, y) - count)
}

spec fn has_no_count(x: Int, y: Int) -> Bool {
  count_to_win(x, y, :first) <= 0
    and count_to_win(x, y, :second) <= 0
    and count_to_win(x, y, :both) <= 0
}

// A position fits the formula just if no move leads to one that does.
proof fn some_count_is_positive(x: Int, y: Int) {
  require x >= 0, y >= 0
  claim fits_formula(x, y) == has_no_count(x, y)

  partner_is_unique(y, x)

  // If the smaller pile's partner is too large to reach, the piles differ by less than those two
  // do.
  smaller = min(x, y)
  partner_fits(smaller)
  if partner_of(smaller) > max(x, y) { floor_is_unique(partner_of(smaller) - smaller, smaller) }
}

proof fn formula_is_right(x: Int, y: Int) {
  require x >= 0, y >= 0
  decreases x + y
  claim loses(x, y) == fits_formula(x, y)

  some_count_is_positive(x, y)

  // The theorem holds for every smaller position, so just one count of each kind leaves a lost one.
  prove every n in 1..x + 1 { loses(x - n, y) == (n == count_to_win(x, y, :first)) } by {
    formula_is_right(x - n, y)
    count_is_unique(x, y, :first, n)
  }

  prove every n in 1..y + 1 { loses(x, y - n) == (n == count_to_win(x, y, :second)) } by {
    formula_is_right(x, y - n)
    count_is_unique(x, y, :second, n)
  }

  prove every n in 1..min(x, y) + 1 { loses(x - n, y - n) == (n == count_to_win(x, y, :both)) } by {
    formula_is_right(x - n, y - n)
    count_is_unique(x, y, :both, n)
  }

  (a, b, c) = (count_to_win(x, y, :first), count_to_win(x, y, :second), count_to_win(x, y, :both))
  prove if a > 0 { loses(x - a, y) }
  prove if b > 0 { loses(x, y - b) }
  prove if c > 0 { loses(x - c, y - c) }
}
