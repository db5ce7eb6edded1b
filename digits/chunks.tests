import random

// A guess only grows with the value, so it's right in a stretch if it's right at both ends.
test "a chunk gets the right digits, on both sides of each change in either half" {
  for n in u64(1)..2584 {
    start = word.value(word.digits_of(n).1 << 16)
    var values = [F32(0); 16]
    for k, value in [n, start - 1, start, word.fibonacci[34] - n] { values[4 * k] = F32(value) }
    for k, digits in digits_of(values) {
      expect digits == word.digits_of(u64(values[k].to_int() else 0)).1
    }
  }
}

test "a carry leaves a size and a skew well inside their ranges" (seed: u64) {
  var rng = random.new(seed), chunks = no_chunks
  for _ in 0..20 {
    for k in 0..16 {
      chunks.sizes[k] = F32((2.0 * rng.float() - 1.0) * 65_536.0)
      chunks.skews[k] = F32((2.0 * rng.float() - 1.0) * 65_536.0)
    }

    carries = Carries.into(chunks, chunks)
    for k in 1..16 {
      (value, lowered) = (F64(i32.wrap(carries.values[k])), F64(i32.wrap(carries.lowered[k])))
      expect 0.08 < F64(chunks.sizes[k - 1]) - (phi * value + lowered) / root_5 < 1.09
      skew = F64(chunks.skews[k]) + value / phi - lowered
      expect -1.55 < skew < 0.31 and (skew - F64(carries.skews[k])).abs() < 0.02
    }
  }
}

test "the guess at a chunk's high half has room on both sides" {
  for high in u64(0)..=word.fibonacci[18] {
    error = F64(word.value(word.digits_of(high).1 << 16)) / F64(lucas_16) - F64(high)
    expect -0.172 < error < 0.276
    expect (error + F64(guess_offset_16)).abs() < 0.33
  }
}

test "each threshold is 0.19 from the skews on both of its sides" {
  for value in u64(0)..10_000 {
    digits = word.digits_of(value).1
    skew = F64(value) / phi - F64(word.weigh(digits, 1))
    threshold = F64(if digits & 1 == 0 { even_threshold } else { odd_threshold })
    expect skew - 1.0 + 0.19 < threshold < skew - 0.19
  }
}

test "a chunk that begins with four zeros borrows a top digit from an empty chunk above it" {
  var below = no_chunks
  below.sizes[15] = F32(each(0, word.fibonacci[30] - 1)) * size_of_one
  carries = Carries.into(no_chunks, below)
  expect i32.wrap(carries.values[0]) == -1 and carries.lowered[0] == 0
}
