// Arithmetic on whole numbers that are written as sums of Fibonacci numbers.
//
// Every number is one such sum in which no two neighbors are used, called its Zeckendorf form. Its
// digits are worth 1, 2, 3, 5, 8 and so on from the right, so 12 = 8 + 3 + 1 is written 10101.

pub module

import big { Nat }
import ./digits/carry
import ./digits/chunks
import ./digits/loose
import ./digits/multiples
import ./digits/short
import ./digits/signed
import ./digits/symbols
import ./digits/terms
import ./digits/word
import ./digits/words
import ./numerals/lucas
import ./numerals/numeral
import ./numerals/plain
import ./numerals/rebase
import ./proofs/golden
import ./proofs/strings

part proofs/numbers, proofs/lazy, proofs/join

// A whole number of any size, which is zero or more. Digit i is worth F(i + 2), and is bit i % 64
// of words[i / 64]. Each number has just one form, so `==` compares values.
pub type Number { pub readonly words: List<u64> } where is_normal(words)

Number is Equal

// `Term { count, index }` is worth count times F(index). An index may be negative, and then F(-n)
// is F(n) for odd n, and -F(n) for even n.
pub type Term = terms.Term

// A number prints in decimal. Call `digits` for its Fibonacci digits.
pub Number is Shown {
  fn text(self) -> Text {
    claim if @value() <= u64.max_value() { result == decimal(@value()) }
    tested claim result == decimal(@value())

    if @to_u64() is some(small) { return "{small}" }
    plain.to_decimal(rebase.lucas_to_decimal.convert(lucas.to_numeral(@words)))
  }
}

// This runs on each result, so a fault in the code that uses floats can't hand out neighboring
// ones. The rest of the arithmetic is proved never to fail it.
inline fn is_normal(digits: [u64]) -> Bool {
  claim result == (digits.last() != 0 and words.has_no_neighbors(digits))

  digits.last() != 0 and words.is_spaced(digits)
}

internal fn trimmed(take digits: List<u64>) -> Number {
  proved require strings.is_spaced(words.string(digits))
  claim result.string() == words.string(digits)
  claim never panics

  words.trim(edit digits)
  proof words.spacing_of_words(digits)
  Number { words: digits }
}

// Like trimmed, for digits that floats worked out, so it panics if two ones are neighbors. It's
// kept apart so that an importer's `must not panic` can see that the other calls never do.
fn trimmed_unproved(take digits: List<u64>) -> Number {
  words.trim(edit digits)
  Number { words: digits }
}

// Most numbers that callers use fit in two words, and this makes one without any loop. The low
// word is first, as it is in a Number.
internal inline fn of_two_words(low: u64, high: u64) -> Number {
  proved require strings.is_spaced(strings.joined(high, low, 64))
  claim result.string() == strings.joined(high, low, 64)
  claim never panics

  proof two_words_are_spaced(low, high)
  if high != 0 { return Number { words: [low, high] } }
  if low != 0 { Number { words: [low] } } else { Number.zero() }
}

internal inline fn of_one_word(digits: u64) -> Number {
  proved require strings.is_spaced(digits)
  claim result.string() == digits
  claim never panics

  of_two_words(digits, 0)
}

pub fn Number.zero() -> Number {
  claim result.value() == 0
  claim never panics

  Number { words: [] }
}

// Returns the Fibonacci number F(index), where F(0) is 0 and F(1) and F(2) are both 1.
pub fn Number.fibonacci(index: Size) -> Number {
  claim result.value() == strings.nth_fibonacci(index)
  claim never panics

  if index == 0 { return Number.zero() }
  place = max(index - 2, 0)
  var digits = List.filled(place / 64, u64(0))
  digits.push(u64(1) << (place % 64))
  proof {
    words.single_one(digits, place)
    strings.single_one(place)
  }

  Number { words: digits }
}

pub fn Number.from_u64(value: u64) -> Number {
  claim result.value() == value
  claim never panics

  (high, low) = word.digits_of(value)
  of_two_words(low, high)
}

// Returns none if the number doesn't fit.
pub fn Number.to_u64(self) -> u64? {
  claim if result is some(small) { small == @value() } else { @value() > u64.max_value() }
  claim never panics

  proof size_limits_value(self)
  match @words {
    [] => 0
    [only] => word.value(only)
    [low, high] => word.wide_value(high, low)
    else => none
  }
}

pub fn Number.from_big(value: Nat) -> Number {
  claim if value.value() <= u64.max_value() { result.value() == value.value() }
  tested claim result.value() == value.value()

  if value.to_u64() is some(small) { return Number.from_u64(small) }
  trimmed_unproved(lucas.to_words(rebase.binary_to_lucas.convert(plain.of_nat(value))))
}

pub fn Number.to_big(self) -> Nat {
  claim if @value() <= u64.max_value() { result.value() == @value() }
  tested claim result.value() == @value()

  if @to_u64() is some(small) { return Nat.from_u64(small) }
  plain.to_nat(rebase.lucas_to_binary.convert(lucas.to_numeral(@words)))
}

// Reads decimal digits, however many there are. Returns none if the text is empty or has anything
// else in it, such as a sign.
pub fn Number.parse_decimal(text: Str) -> Number? {
  claim (result is not none) == (text.size > 0 and plain.is_decimal(text))
  claim if text.size < 20 and result is some(number) { number.value() == value_of_digits(text, 10) }
  tested claim if result is some(number) { number.value() == value_of_digits(text, 10) }

  if text.size < 20 { return Number.from_u64(try text.to_u64()) }
  trimmed_unproved(lucas.to_words(rebase.decimal_to_lucas.convert(try plain.of_decimal(text))))
}

// Returns the number that has these words, the lowest first, or none if two ones are neighbors.
// There may be zeros at the top.
pub fn Number.from_words(digits: [u64]) -> Number? {
  claim (result is not none) == words.has_no_neighbors(digits)
  claim if result is some(number) { number.value() == words.value(digits) }
  claim never panics

  proof words.spacing_of_words(digits)
  if words.is_spaced(digits) { trimmed(digits) } else { none }
}

// Returns the total of some terms, or none if that's negative. They may be in any order, and an
// index may repeat.
pub fn Number.from_terms(given: [Term]) -> Number? {
  claim (result is none) == (terms.total(given) < 0)
  claim if result is some(number) { number.value() == terms.total(given) }
  claim never panics
  claim terminates

  (added, subtracted) = loose.of_terms(given)
  trimmed(added).checked_sub(trimmed(subtracted))
}

// Reads Fibonacci digits such as "10101", which may begin with zeros. Returns none if the text is
// empty, has anything but 0 and 1, or has two neighboring ones.
pub fn Number.parse_digits(text: Str) -> Number? {
  claim (result is not none) == (text.size > 0 and symbols.is_binary(text) and not has_11(text))
  claim if result is some(number) { symbols.spells(text, number.words) }
  claim never panics

  if text.is_empty() { return none }
  digits = try symbols.read_words(text)
  proof spacing_of_text(text, digits)
  if not words.is_spaced(digits) { return none }
  spec found = digits
  number = trimmed(digits)
  proof same_digits(text, found, number.words)
  number
}

// Like parse_digits, but each digit may be from 0 to 9, and ones may be neighbors. So "0200" is
// twice 3. Returns none if the text is empty or has anything else in it.
pub fn Number.parse_loose_digits(text: Str) -> Number? {
  claim (result is not none) == (text.size > 0 and loose.is_digits(text))
  claim if result is some(number) { number.value() == loose.value(text) }
  claim never panics

  if text.is_empty() or not text.bytes.all(symbol => symbol.is_digit()) { return none }
  trimmed(loose.of_text(text))
}

// Returns the Fibonacci digits, the highest first. Zero is "0".
pub fn Number.digits(self) -> Text {
  claim symbols.is_binary(result), symbols.spells(result, @words)
  claim result == "0" or (result.size > 0 and result[0] == '1')
  claim never panics

  if @is_zero() { "0" } else { symbols.write(@words) }
}

// Returns the usual form: a term with a count of 1 for each one in the digits, the highest first.
pub fn Number.terms(self) -> List<Term> {
  claim terms.is_usual(result), terms.total(result) == @value()
  claim never panics
  claim terminates

  terms.usual(@words)
}

// Returns how many terms the usual form has, without making it.
pub fn Number.term_count(self) -> Int {
  claim result == @terms().size
  claim never panics

  terms.count(@words)
}

// Returns the lazy form, whose digits begin with a one and have no two neighboring zeros. Zero is
// "0". `parse_loose_digits` reads it.
pub fn Number.lazy_digits(self) -> Text {
  claim symbols.is_binary(result), not has_00(result), loose.value(result) == @value()
  claim if @value() == 0 { result == "0" } else { result.size > 0 and result[0] == '1' }
  claim never panics

  if @is_zero() { return "0" }

  // A row of n ones is worth F(n + 3) - 2. Take the shortest that's worth at least this number, and
  // cross out the usual digits of what it has to spare. No two of those are neighbors.
  one = Number.from_u64(1)
  next = @add(one)
  size = next.digit_count() - 1
  proof top_limits_value(next, size)
  spare = difference(Number.fibonacci(size + 3), next.add(one))
  text = symbols.write_flipped(spare.words, size)
  proof flipped_is_lazy(text, spare)
  text
}

// Returns the signed form, or far-difference form, the highest term first. Each count is 1 or -1.
// Indexes differ by at least 4 if their signs are the same, and by at least 3 if not. No sum of
// Fibonacci numbers with signs has fewer terms.
pub fn Number.signed_terms(self) -> List<Term> {
  claim signed.is_far_apart(result), terms.total(result) == @value()
  claim never panics
  claim terminates

  signed.form_of(@words)
}

pub fn Number.is_zero(self) -> Bool {
  claim result == (@value() == 0)
  claim never panics

  proof is_well_formed(self)
  @words.is_empty()
}

// Returns how many digits there are up to the highest one, which is 0 for zero.
pub fn Number.digit_count(self) -> Int {
  claim result >= 0, @string() < 1 << result, result == 0 or 1 << result <= 2 * @string()
  claim never panics

  top = @words.last() else return 0
  proof words.width_of_words(@words)
  64 * @words.size - top.leading_zeros()
}

// Whether the digit that's worth F(place + 2) is a one.
pub fn Number.has_digit(self, place: Size) -> Bool {
  claim result == words.has_digit(@words, place)
  claim never panics

  words.is_one(@words, place)
}

// Returns how many zeros are below the lowest one, or none for zero.
pub fn Number.trailing_zeros(self) -> Int? {
  claim (result is none) == (@value() == 0)
  claim (result is some(zeros) and zeros % 2 == 0) == golden.ends_evenly(@string())
  claim if result is some(zeros) {
    words.has_digit(@words, zeros)
      and every place in 0..zeros { not words.has_digit(@words, place) }
  }

  claim (result == 0) == (@string() % 2 == 1)
  claim never panics

  index = try @words.find_where(digits => digits != 0)
  proof words.ending_of_words(@words, index, 0)
  proof words.lowest_one_is_found(@words, index)
  64 * index + @words[index].trailing_zeros()
}

// Whether the lowest one has an even number of zeros below it. That's false for zero. It decides
// which way a golden-ratio multiple rounds, and whether a pile is the smaller of two partners.
internal inline fn Number.ends_evenly(self) -> Bool {
  claim result == golden.ends_evenly(@string())
  claim never panics

  @trailing_zeros() is some(zeros) and zeros % 2 == 0
}

// Returns -1, 0 or 1, as this number is less than, equal to or greater than the other.
pub fn Number.compare(self, other: Number) -> Int {
  claim result == (@value() - other.value()).sign()
  claim never panics

  proof order_of_numbers(self, other)
  if @words.size != other.words.size { return (@words.size - other.words.size).sign() }
  for i in reverse 0..@words.size {
    invariant words.string_from(@words, i) == words.string_from(other.words, i)

    if @words[i] != other.words[i] {
      proof words.order_from(@words, other.words, i)
      proof words.order_from(other.words, @words, i)
      return if @words[i] < other.words[i] { -1 } else { 1 }
    }
  }

  0
}

pub fn Number.add(self, other: Number) -> Number {
  claim result.value() == @value() + other.value()
  claim carry.sum.calls.size + short.sum.calls.size == 1
  claim carry.passes_are_few(max(@words.size, other.words.size))
  claim never panics

  proof {
    is_well_formed(self)
    is_well_formed(other)
  }

  longer = if @words.size < other.words.size { other } else { self }
  shorter = if @words.size < other.words.size { self } else { other }
  top = words.at(longer.words, 1)
  if shorter.short() is some(added) and longer.words.size <= 2 and top < short.operand_limit {
    prove longer.string() == strings.joined(top, longer.words[0], 64) by {
      unfold words.string_from(longer.words, 0) 3
    }

    (high, low) = short.sum(top, longer.words[0], added)
    return of_two_words(low, high)
  }

  trimmed(carry.sum(longer.words, shorter.words))
}

// Returns this number minus the other, or none if the other is larger.
pub fn Number.checked_sub(self, other: Number) -> Number? {
  claim (result is none) == (@value() < other.value())
  claim if result is some(rest) { rest.value() == @value() - other.value() }
  claim carry.difference.calls.size + short.difference.calls.size <= 1
  claim carry.passes_are_few(max(@words.size, other.words.size))
  claim never panics

  if @compare(other) < 0 { return none }
  difference(self, other)
}

// Returns the larger number minus the smaller.
pub fn Number.abs_diff(self, other: Number) -> Number {
  claim result.value() == (@value() - other.value()).abs()
  claim carry.difference.calls.size + short.difference.calls.size == 1
  claim carry.passes_are_few(max(@words.size, other.words.size))
  claim never panics

  proof {
    is_well_formed(self)
    order_of_numbers(self, other)
  }

  // `difference` has a short path too, and this one is only for speed. Which number is larger can't
  // be predicted, and `max` and `min` take no branch.
  if @short() is some(a) and other.short() is some(b) {
    return of_one_word(short.difference(max(a, b), min(a, b)))
  }

  if @compare(other) < 0 { difference(other, self) } else { difference(self, other) }
}

fn difference(larger: Number, smaller: Number) -> Number {
  proved require larger.value() >= smaller.value()
  claim result.value() == larger.value() - smaller.value()
  claim never panics

  proof {
    is_well_formed(larger)
    order_of_numbers(larger, smaller)
  }

  if larger.short() is some(a) and smaller.short() is some(b) {
    return of_one_word(short.difference(a, b))
  }

  trimmed(carry.difference(larger.words, smaller.words))
}

// The time grows as n log n for n digits, or as n if one factor is small.
pub fn Number.mul(self, other: Number) -> Number {
  spec exact = @value() * other.value()
  claim if exact <= u64.max_value() or min(@value(), other.value()) <= 2 { result.value() == exact }
  tested claim result.value() == exact

  if @compare(other) < 0 { product(other, self) } else { product(self, other) }
}

fn product(larger: Number, smaller: Number) -> Number {
  spec exact = larger.value() * smaller.value()
  proved require larger.value() >= smaller.value()
  claim if exact <= u64.max_value() or smaller.value() <= 2 { result.value() == exact }

  if smaller.to_u64() is some(factor) {
    if larger.to_u64()?.checked_mul(factor) is some(small) { return Number.from_u64(small) }
    if factor <= chunks.max_factor { return larger.times(u16(factor)) }
  }

  digits = numeral.product(lucas.to_numeral(larger.words), lucas.to_numeral(smaller.words), :lucas)
  trimmed_unproved(lucas.to_words(digits))
}

fn Number.times(self, factor: u16) -> Number {
  match factor {
    0 => Number.zero()
    1 => copy self
    2 => @add(self)
    else => trimmed_unproved(chunks.times(@words, @digit_count(), factor))
  }
}

// Appends a zero, so that each Fibonacci number in the sum becomes the next one.
pub fn Number.shift_up(self) -> Number {
  claim result.string() == 2 * @string()
  claim never panics

  proof is_well_formed(self)
  if @short() is some(digits) { return of_one_word(digits << 1) }
  trimmed(words.raised_near(@words, 1))
}

// Drops the last digit, which undoes shift_up.
pub fn Number.shift_down(self) -> Number {
  claim result.string() == @string() / 2
  claim never panics

  proof is_well_formed(self)
  if @short() is some(digits) { return of_one_word(digits >> 1) }
  trimmed(words.lowered(@words))
}

// Returns the number that this one's digits are worth with the other's written after them. Zero has
// no digits here. If two ones meet they're carried, so 101 joined with 10 is 100000, and not 10110.
pub fn Number.join(self, other: Number) -> Number {
  claim if other.value() > 0 {
    result.value() == loose.value(@digits().bytes + other.digits().bytes)
  }

  claim if other.value() == 0 { result == self }
  claim if @value() == 0 { result == other }
  claim never panics
  claim terminates

  moved = words.raised(@words, other.digit_count())
  proof {
    words.raised_is_spaced(moved, @words, other.digit_count())
    join_is_exact(self, other, moved)
    zero_moves_nothing(self, other, moved)
  }

  joined = trimmed(moved).add(other)
  proof {
    equal_values_are_equal(joined, self)
    equal_values_are_equal(joined, other)
  }

  joined
}

// Returns this number times the golden ratio, phi = (1 + sqrt 5) / 2, rounded down.
pub inline fn Number.mul_phi(self) -> Number {
  claim is_floor_of_phi_times(@value(), result.value())
  claim never panics

  proof multiple_is_exact(self, 1)
  if @short() is some(digits) { return of_one_word(multiples.times_phi(digits)) }
  @golden_multiple(1)
}

// Returns this number times phi^2 = phi + 1, rounded down.
pub inline fn Number.mul_phi_squared(self) -> Number {
  claim is_floor_of_phi_times(@value(), result.value() - @value())
  claim never panics

  proof multiple_is_exact(self, 2)
  if @short() is some(digits) { return of_one_word(multiples.times_phi(digits) << 1) }
  @golden_multiple(2)
}

// Returns this number times 1 / phi = phi - 1, rounded down.
pub inline fn Number.div_phi(self) -> Number {
  claim is_floor_of_phi_times(@value(), result.value() + @value())
  claim never panics

  proof multiple_is_exact(self, -1)
  if @short() is some(digits) { return of_one_word(multiples.times_phi(digits) >> 2) }
  @golden_multiple(-1)
}

// Returns this number times phi^power, rounded down, for a power of -1, 1 or 2.
fn Number.golden_multiple(self, power: Int) -> Number {
  require power is -1 | 1 | 2
  claim result.string() == golden.multiple(@string(), power)
  claim never panics

  proof multiple_is_exact(self, power)
  var digits = if power < 0 { words.lowered(@words) } else { words.raised_near(@words, power) }
  prove power != 1 or words.string(digits) == 2 * @string()
  prove power != 2 or words.string(digits) == 4 * @string()

  // F(k + power) is a little above phi^power F(k) if k is even, and a little below if it's odd. The
  // errors add up to less than 1, and the lowest digit's outweighs all the others. If the shift
  // dropped that digit, the one has been taken already.
  is_dropped = power < 0 and @has_digit(0)
  if @ends_evenly() and not is_dropped { multiples.decrement(edit digits) }

  prove words.string(digits) == golden.multiple(@string(), power)
  trimmed(digits)
}

// Returns the digits as one word, if this number is short. Calls test for that only for speed,
// since their general routes are right at any length.
internal inline fn Number.short(self) -> u64? {
  claim if result is some(digits) { digits == @string() and 0 < digits < short.limit }

  if @words is [only] and only < short.limit { only } else { none }
}

// The number as an ordinary integer, for use in claims.
pub spec fn Number.value(self) -> Int { words.value(@words) }

// Its digits, in the form that proofs/strings.stet describes.
internal spec fn Number.string(self) -> Int { words.string(@words) }

// Whether two neighboring symbols are both ones.
pub spec fn has_11(text: [u8]) -> Bool {
  any at in 1..text.size { text[at - 1] == '1' and text[at] == '1' }
}

// Whether two neighboring symbols are both zeros.
pub spec fn has_00(text: [u8]) -> Bool {
  any at in 1..text.size { text[at - 1] == '0' and text[at] == '0' }
}

// Each number has just one form.
pub proof fn equal_values_are_equal(a: Number, b: Number) {
  claim (a == b) == (a.value() == b.value())

  order_of_numbers(a, b)
  if a.value() == b.value() { words.same_string_same_words(a.words, b.words, a.words.size) }
}

// Each of the three forms reads back as the same number.
pub proof fn forms_read_back(number: Number) {
  claim Number.from_terms(number.terms()) == number
  claim Number.from_terms(number.signed_terms()) == number
  claim Number.parse_loose_digits(number.lazy_digits()) == number

  prove every other: Number { other.value() != number.value() or other == number } by {
    equal_values_are_equal(other, number)
  }
}

// Whether m <= n phi < m + 1. A ratio x that isn't negative is at most phi just if x^2 <= x + 1.
pub spec fn is_floor_of_phi_times(n: Int, m: Int) -> Bool {
  m >= 0 and m * m <= m * n + n * n and (m + 1) * (m + 1) > (m + 1) * n + n * n
}
