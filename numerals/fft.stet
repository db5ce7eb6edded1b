// Multiplies polynomials modulo t^n - i by a fast Fourier transform, where n is a power of two.
//
// A remainder modulo t^2m - w^2 splits into its remainders modulo t^m - w and t^m + w. Those splits
// make a tree, whose leaves are the polynomial's values at n points. The values are multiplied, and
// joined again on the way back. Node b's w is root(b), and its children are 2b and 2b + 1.
import math { pi }
import ./row { Row }

// Eight complex coefficients. A list of waves is kept as rows, with each one's real parts and then
// its imaginary parts, so that a caller can use the same memory for its result.
type Wave { re: Row, im: Row }

inline fn load(waves: [Row], index: Size) -> Wave {
  Wave { re: waves[2 * index], im: waves[2 * index + 1] }
}

inline fn store(edit waves: [Row], index: Size, wave: Wave) {
  (waves[2 * index], waves[2 * index + 1]) = (wave.re, wave.im)
}

pub const min_waves = 8

// Replaces `waves` by n times their product with `other`, which is left as scratch.
pub fn multiply(edit waves: [Row], edit other: [Row]) {
  require waves.size >= 2 * min_waves, u64(waves.size).is_power_of_two(), other.size == waves.size

  convolve(edit waves, edit other, top_node)
}

// Replaces a + ib by n times ab, where a and b have only real values at the roots of t^n - i.
pub fn multiply_parts(edit waves: [Row]) {
  require waves.size >= 2 * min_waves, u64(waves.size).is_power_of_two()

  var nothing = List<Row>()
  convolve(edit waves, edit nothing, top_node)
}

// The node whose w^2 is i.
const top_node = 2

// Each child is finished before the next begins, so that most of the work stays in the cache. If
// `other` is empty, each value's two parts are multiplied.
simd fn convolve(edit waves: [Row], edit other: [Row], node: Size) {
  require waves.size >= 2 * min_waves
  claim terminates

  if waves.size == 2 * min_waves { return convolve_leaves(edit waves, edit other, node) }

  // Three levels are done at a time, after any that are left over.
  levels = if (waves.size / 2).trailing_zeros() % 3 == 0 { 3 } else { 1 }
  roots = roots_under(node)
  if levels == 3 {
    by_eights(edit waves, (edit group) => split_eight(edit group, roots))
    by_eights(edit other, (edit group) => split_eight(edit group, roots))
  } else {
    by_twos(edit waves, (edit x, edit y) => split(edit x, edit y, roots[0]))
    by_twos(edit other, (edit x, edit y) => split(edit x, edit y, roots[0]))
  }

  for child in 0..1 << levels {
    // allow(deep-input): each call has at most half as many waves.
    convolve(
      edit waves.chunk(child, waves.size >> levels),
      edit other.chunk(child, other.size >> levels),
      (node << levels) + child,
    )
  }

  if levels == 3 {
    by_eights(edit waves, (edit group) => join_eight(edit group, roots))
  } else {
    by_twos(edit waves, (edit x, edit y) => join(edit x, edit y, roots[0]))
  }
}

// Does the last six levels. After three of them each wave is a node, and they're turned so that
// each lane is.
inline fn convolve_leaves(edit waves: [Row], edit other: [Row], node: Size) {
  require waves.size == 16

  roots = roots_under(node)
  leaf_roots = roots_under_children(node)
  var group = values_of(waves, roots, leaf_roots)
  if other.is_empty() {
    for j in 0..8 {
      for k in 0..8 {
        (group[j].re[k], group[j].im[k]) = (group[j].re[k] * group[j].im[k], 0.0)
      }
    }
  } else {
    factors = values_of(other, roots, leaf_roots)
    for j in 0..8 { group[j] = times(group[j], factors[j]) }
  }

  join_eight(edit group, leaf_roots)
  group = transposed(group)
  join_eight(edit group, roots)
  for j in 0..8 { store(edit waves, j, group[j]) }
}

inline fn values_of(waves: [Row], roots: Roots, leaf_roots: Roots) -> Group {
  require waves.size == 16

  var group = [no_wave; 8]
  for j in 0..8 { group[j] = load(waves, j) }
  split_eight(edit group, roots)
  group = transposed(group)
  split_eight(edit group, leaf_roots)
  group
}

type Group = [Wave; 8]

const no_wave = Wave { re: row.zero, im: row.zero }

inline fn transposed(group: Group) -> Group {
  var re = [row.zero; 8], im = [row.zero; 8], turned = [no_wave; 8]
  for j in 0..8 { (re[j], im[j]) = (group[j].re, group[j].im) }
  (re, im) = (row.transposed(re), row.transposed(im))
  for j in 0..8 { turned[j] = Wave { re: re[j], im: im[j] } }
  turned
}

inline fn by_eights(edit waves: [Row], change: fn(edit Group)) {
  stride = waves.size / 16
  for i in 0..stride {
    var group = [no_wave; 8]
    for j in 0..8 { group[j] = load(waves, i + j * stride) }
    change(edit group)
    for j in 0..8 { store(edit waves, i + j * stride, group[j]) }
  }
}

inline fn by_twos(edit waves: [Row], change: fn(edit Wave, edit Wave)) {
  half = waves.size / 4
  for i in 0..half {
    var x = load(waves, i), y = load(waves, half + i)
    change(edit x, edit y)
    store(edit waves, i, x)
    store(edit waves, half + i, y)
  }
}

inline fn split_eight(edit group: Group, roots: Roots) {
  for level in 0..3 {
    by_pairs(edit group, roots, level, (edit x, edit y, w) => split(edit x, edit y, w))
  }
}

inline fn join_eight(edit group: Group, roots: Roots) {
  for level in reverse 0..3 {
    by_pairs(edit group, roots, level, (edit x, edit y, w) => join(edit x, edit y, w))
  }
}

// Changes each pair of waves that a node on this level splits, given that node's w.
inline fn by_pairs(
  edit group: Group,
  roots: Roots,
  level: Int,
  change: fn(edit Wave, edit Wave, Wave),
) {
  require 0 <= level < 3

  gap = 4 >> level
  for pair in 0..4 {
    node = pair / gap
    at = 2 * gap * node + pair % gap
    even = roots[level + node / 2]
    var x = group[at], y = group[at + gap]
    change(edit x, edit y, if node % 2 == 0 { even } else { times_i(even) })
    (group[at], group[at + gap]) = (x, y)
  }
}

// (x, y) becomes (x + wy, x - wy).
inline fn split(edit x: Wave, edit y: Wave, w: Wave) {
  for k in 0..8 {
    re = y.im[k].mul_add(-w.im[k], y.re[k].mul_add(w.re[k], x.re[k]))
    im = y.im[k].mul_add(w.re[k], y.re[k].mul_add(w.im[k], x.im[k]))
    (y.re[k], y.im[k]) = (x.re[k].mul_add(2.0, -re), x.im[k].mul_add(2.0, -im))
    (x.re[k], x.im[k]) = (re, im)
  }
}

// Undoes split, except that it leaves both doubled.
inline fn join(edit x: Wave, edit y: Wave, w: Wave) {
  for k in 0..8 {
    (re, im) = (x.re[k] - y.re[k], x.im[k] - y.im[k])
    (x.re[k], x.im[k]) = (x.re[k] + y.re[k], x.im[k] + y.im[k])
    (y.re[k], y.im[k]) = (re.mul_add(w.re[k], im * w.im[k]), im.mul_add(w.re[k], -(re * w.im[k])))
  }
}

inline fn times(x: Wave, y: Wave) -> Wave {
  var product = no_wave
  for k in 0..8 {
    product.re[k] = x.re[k].mul_add(y.re[k], -(x.im[k] * y.im[k]))
    product.im[k] = x.re[k].mul_add(y.im[k], x.im[k] * y.re[k])
  }

  product
}

inline fn times_i(x: Wave) -> Wave {
  var product = Wave { re: x.im, im: x.re }
  for k in 0..8 { product.re[k] = -x.im[k] }
  product
}

// The w of nodes b, 2b, 4b and 4b + 2. An odd node's w is i times that of the node before it.
type Roots = [Wave; 4]

inline fn roots_under(node: Size) -> Roots {
  [root(node), root(2 * node), root(4 * node), root(4 * node + 2)]
}

// Returns the same for nodes 8b to 8b + 7, with one in each lane.
inline fn roots_under_children(node: Size) -> Roots {
  (first, second, third) = (root(8 * node), root(16 * node), root(32 * node))
  [
    times(first, lane_roots[0]),
    times(second, lane_roots[1]),
    times(third, lane_roots[2]),
    times(third, lane_roots[3]),
  ]
}

const lane_roots: Roots = [lanes_of(1, 0), lanes_of(2, 0), lanes_of(4, 0), lanes_of(4, 2)]

fn lanes_of(step: Size, offset: Size) -> Wave {
  var wave = no_wave
  for k in 0..8 { (wave.re[k], wave.im[k]) = computed_root(step * k + offset) }
  wave
}

// Returns a node's w in every lane. It's the product of those for any two parts of the node's bits.
inline fn root(node: Size) -> Wave {
  (re, im) = low_roots[node % 1024]
  if node < 1024 { return Wave { re: [re; 8], im: [im; 8] } }

  (high_re, high_im) = high_roots.get(node / 1024) else computed_root(node - node % 1024)
  Wave { re: [re.mul_add(high_re, -(im * high_im)); 8], im: [re.mul_add(high_im, im * high_re); 8] }
}

const low_roots: List<(F64, F64)> = List.filled_by(1024, node => computed_root(node))
const high_roots: List<(F64, F64)> = List.filled_by(512, high => computed_root(1024 * high))

// The angle is pi times the fraction that has the node's bits in reverse.
fn computed_root(node: Size) -> (F64, F64) {
  angle = pi * F64(u64(node / 2).reverse_bits()).ldexp(-65)
  if node % 2 == 0 { (angle.cos(), angle.sin()) } else { (-angle.sin(), angle.cos()) }
}
