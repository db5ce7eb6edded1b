// Reads and writes numerals as ordinary binary and decimal, whose digits aren't negative.
import big { Nat }
import ./numeral { Base }
import ./row { Row }

pub simd fn of_nat(value: Nat) -> List<Row> {
  List.filled_by(value.limbs.size.ceil_div(2), i => {
    limbs = [value.limbs[2 * i], value.limbs.get(2 * i + 1) else 0]
    var eight = row.zero
    for k in 0..8 { eight[k] = F64(u16.wrap(limbs[k / 4] >> (16 * (k % 4)))) }
    eight
  })
}

// The numeral has to be carried, and not negative.
pub simd fn to_nat(digits: [Row]) -> Nat {
  var limbs = List.filled(2 * digits.size, u64(0))
  for_each_row(digits, :binary, (i, eight) => {
    for k in 0..2 {
      var limb: u64 = 0
      for j in 0..4 { limb |= u64(eight[4 * k + j]) << (16 * j) }
      limbs[2 * i + k] = limb
    }
  })

  while limbs.last() == 0 { _ = limbs.pop() }
  Nat { limbs }
}

// Returns none if there's anything but decimal digits.
pub simd fn of_decimal(text: [u8]) -> List<Row>? {
  claim (result is not none) == is_decimal(text)

  var strays = [u8(0); 32]
  digits = List.filled_by(text.size.ceil_div(32), i => {
    invariant has_no_strays(strays) == is_decimal(text[max(text.size - 32 * i, 0)..])

    end = text.size - 32 * i
    var symbols = [u8('0'); 32]
    if end >= 32 {
      for k in 0..32 { symbols[k] = text[end - 32 + k] }
    } else {
      symbols[32 - end..].copy_from(text[..end])
    }

    var ones = [u8(0); 32], hundreds = [u16(0); 16], eight = row.zero
    for k in 0..32 { ones[k] = symbols[31 - k] -% '0' }
    spec before = strays
    for k in 0..32 { strays[k] = max(strays[k], ones[k]) }
    proof strays_are_found(text, end, before, strays)
    for k in 0..16 { hundreds[k] = u16(ones[2 * k]) + 10 * u16(ones[2 * k + 1]) }
    for k in 0..8 {
      eight[k] = F64(i32(hundreds[2 * k]) + 100 * i32(hundreds[2 * k + 1]))
    }

    eight
  })

  if strays.any(digit => digit > 9) { none } else { digits }
}

// The numeral has to be carried, and positive.
pub simd fn to_decimal(digits: [Row]) -> Text {
  var text = List.filled(32 * digits.size, u8(0))
  for_each_row(digits, :decimal, (i, eight) => {
    var hundreds = [u16(0); 16], ones = [u8(0); 32]
    for k in 0..16 {
      hundreds[k] = if k % 2 == 0 { eight[k / 2] % 100 } else { eight[k / 2] / 100 }
    }

    for k in 0..16 {
      hundreds[k] = (hundreds[k] % 10) | ((hundreds[k] / 10) <<% 8)
    }

    for k in 0..32 { ones[k] = u8.wrap(hundreds[k / 2] >> (8 * (k % 2))) }
    edit symbols = text.chunk(digits.size - 1 - i, 32)
    for k in 0..32 { symbols[k] = ones[31 - k] | '0' }
  })

  text.remove_range(0, text.skip(0, "0"))
  text.into_text() else panic("decimal digits are text")
}

// Passes on each row, the lowest first, once its negative digits have borrowed from those above.
inline fn for_each_row(digits: [Row], base: Base, use: fn(Int, [u16; 8])) {
  radix: i32 = if base is :binary { 65_536 } else { 10_000 }
  var borrow: u64 = 0
  for i, signed in digits {
    var starts: u64 = 0, passes: u64 = 0, eight = [u16(0); 8]
    for k in 0..8 { starts |= u64(signed[k] < 0.0) << k }
    for k in 0..8 { passes |= u64(signed[k] == 0.0) << k }

    // A borrow goes on through zeros, as a binary carry does through ones.
    borrows = (passes + 2 * starts + borrow) ^ passes
    borrow = borrows >> 8
    for k in 0..8 {
      digit = i32.wrap(numeral.whole(signed[k])) - i32((borrows >> k) & 1)
      eight[k] = u16(if digit < 0 { digit + radix } else { digit })
    }

    use(i, eight)
  }

  if borrow != 0 { panic("the numeral is negative") }
}

pub spec fn is_decimal(text: [u8]) -> Bool {
  every byte in text { byte is '0'..='9' }
}

spec fn has_no_strays(strays: [u8; 32]) -> Bool {
  every k in 0..32 { strays[k] <= 9 }
}

proof fn strays_are_found(text: [u8], end: Int, before: [u8; 32], strays: [u8; 32]) {
  require 0 < end <= text.size, has_no_strays(before) == is_decimal(text[end..])
  require every k in 0..32 {
    (strays[k] <= 9) == (before[k] <= 9 and (k >= end or text[end - 1 - k] is '0'..='9'))
  }

  claim has_no_strays(strays) == is_decimal(text[max(end - 32, 0)..])
}
