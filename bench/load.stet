// A researcher's batch of calls, in three parts. Each part prints a
// checksum of its answers, and logs its time. Name parts as arguments to run only those.
import random
import zeckendorf { Number }
import ../support/samples { full_length, written }
import ../wythoff { Position }

type Checksum { total: u64 = 0 }

fn Checksum.add(edit self, number: Number) {
  ends = (number.words.first() else 0) ^ (number.words.last() else 0).rotate_left(7)
  @total = (@total.rotate_left(5) ^ ends) +% u64(number.words.size)
}

fn Checksum.add_move(edit self, position: Position) {
  if position.winning_move() is some(move) {
    @add(move.count)
    @total +%= u64(Int(move.from))
  }
}

fn write_and_read(number: Number) {
  if Number.parse_digits(number.digits()) != number { panic("the digits read back wrong") }
  if Number.parse_decimal("{number}") != number { panic("the decimal reads back wrong") }
}

fn sweep(edit checksum: Checksum) {
  var total = Number.zero()
  for n in u64(1)..=10_000_000 {
    number = Number.from_u64(n)
    total = total.add(number)
    checksum.add(number.mul_phi())
    checksum.add(number.mul_phi_squared())
    checksum.add(number.div_phi())

    // The second pile is scattered between a half and one and a half times the first.
    second = Number.from_u64(n / 2 + n.mul_high(n *% 0x9e37_79b9_7f4a_7c15 *% n))
    checksum.add_move(Position { first: number, second })
  }

  checksum.add(total)
}

fn sequences(edit checksum: Checksum) {
  var rng = random.new(2)
  for size in [100, 300, 1_000, 3_000, 10_000] {
    seeds = List.filled_by(16, _ => full_length(edit rng, size))
    var previous = copy seeds[0]
    for step in 0..100_000 {
      seed = seeds[rng.below(seeds.size)]
      term = match step % 10 {
        3 | 7 => previous.mul(Number.from_u64(u64(rng.between(2, 1000))))
        9 => previous.mul(seed)
        else => if previous.compare(seed) > 0 {
          previous.abs_diff(seed)
        } else {
          previous.add(seed)
        }
      }

      checksum.add(term)
      if step % 100 == 0 { write_and_read(term) }
      if term.digit_count() <= size + 2 { previous = term }
    }
  }
}

fn millions(edit checksum: Checksum) {
  var rng = random.new(3)
  var numbers = List.filled_by(30, i => full_length(edit rng, 1_000_000 - 100 * (i % 4)))
  for pattern in ["10", "100", "1000", "10100", "100000"] {
    numbers.push(written(pattern.repeat(1_000_000 / pattern.size)))
  }

  numbers.push(Number.fibonacci(1_000_000))
  for step in 0..4_000 {
    a = numbers[rng.below(numbers.size)]
    b = numbers[rng.below(numbers.size)]
    sum = a.add(b)
    checksum.add(sum)
    checksum.add(if step % 4 == 0 { sum.abs_diff(b) } else { a.abs_diff(b) })
    if step % 8 == 0 { checksum.add_move(Position { first: a, second: b }) }
    if step % 500 == 1 { checksum.add(a.mul(b)) }
    if step % 1000 == 2 { checksum.add(Number.from_big(sum.to_big())) }
    if step % 1000 == 3 { write_and_read(sum) }
  }
}

fn run(name: Literal, part: fn(edit Checksum)) {
  if not Env.args().is_empty() and not Env.args().any(arg => "{arg}" == name) { return }
  var checksum = Checksum {}
  start = Clock.monotonic()
  part(edit checksum)
  Log.line("{name} took {(Clock.monotonic() - start).ms()} ms")
  Console.print("{name} {checksum.total.hex(16)}")
}

fn main() {
  run("sweep", sweep)
  run("sequences", sequences)
  run("millions", millions)
}
