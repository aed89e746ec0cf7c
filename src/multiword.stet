// Signed whole numbers in word arrays of fixed length, changed in place. A caller gets fixed point
// by counting some of the low words as a fraction.
//
// The words are balanced digits in radix 2^56, lowest first: each is from -2^55 to 2^55 - 1. So
// there's no sign to extend, a small number of either sign has zeros on top, dropping low words
// rounds to nearest, and a whole column of products adds up in an i128 before any carry is taken.
import big { Integer }

pub const word_bits = 56
const radix = F64(1 << word_bits)

// The first `size` words are in use, and the rest are zero.
pub type Number { words: List<Int>, pub readonly size: Size }

pub fn Number.zero(width: Size) -> Number { Number { words: List.filled(width, 0), size: 0 } }

pub fn Number.from_integer(value: Integer, width: Size) -> Number {
  var number = Number.zero(width)
  sign = value.sign()
  bytes = value.magnitude.bytes().reversed()
  var shift = 0
  for chunk in bytes.chunks(word_bits / 8) {
    var word = 0
    for byte in reverse chunk { word = word * 256 + byte }
    number.add_product([word], [sign], shift)
    shift += 1
  }

  number
}

pub fn Number.to_integer(self) -> Integer {
  var value = Integer.from_int(0)
  for word in reverse @digits() { value = value.shl(word_bits).add_int(word) }
  value
}

pub fn Number.digits(self) -> [Int] { @words[..@size] }

pub fn Number.clear(edit self) {
  @words[..@size].fill(0)
  @size = 0
}

// Adds a * b * radix^shift. With a negative shift, the result is within one unit of the true one.
// A factor's words may exceed the usual range, as long as each column's sum fits an i128.
pub fn Number.add_product(edit self, a: [Int], b: [Int], shift: Int) {
  claim never allocates

  if a.is_empty() or b.is_empty() { return }
  end = shift + a.size + b.size - 1

  // A column is two words wide, so the two below the lowest word can still carry into it.
  var at = max(shift, -2), carry = i128(0)
  while at < end or carry != 0 {
    column = at - shift
    for i in max(0, column - b.size + 1)..min(a.size, column + 1) {
      carry += i128(a[i]) * b[column - i]
    }

    if 0 <= at < @size { carry += @words[at] }
    word = take_word(edit carry)
    if 0 <= at < @words.size {
      @words[at] = word
    } else if at >= 0 and word != 0 {
      panic("a number outgrew its word array")
    }

    at += 1
  }

  @trim(max(@size, min(at, @words.size)))
}

// Sets the size, given that the words from `limit` on are zero.
fn Number.trim(edit self, limit: Size) {
  @size = limit
  while @size > 0 and @words[@size - 1] == 0 { @size -= 1 }
}

// Removes the lowest balanced digit from a sum, and leaves the carry.
inline fn take_word(edit sum: i128) -> Int {
  word = (Int.wrap(sum) <<% (64 - word_bits)) >> (64 - word_bits)
  sum = (sum - word) >> word_bits
  word
}

// Returns the number divided by radix^unit, to a float's precision.
pub fn Number.to_float(self, unit: Int) -> F64 {
  if @size == 0 { return 0.0 }
  below_top = if @size > 1 { F64(@words[@size - 2]) } else { 0.0 }
  (F64(@words[@size - 1]) + below_top / radix).ldexp(word_bits * (@size - 1 - unit))
}

// Returns log2 of the magnitude, which is minus infinity for zero.
pub fn Number.log2(self) -> F64 { @to_float(@size).abs().log2() + F64(word_bits * @size) }

// The whole number factor * radix^shift.
pub data Multiplier { factor: Int, shift: Size }

// Returns the leading bits of the whole number nearest to self / divisor, or none if that's zero.
// Subtracting that multiple and asking again soon leaves about half of the divisor at most.
pub fn Number.rough_quotient(self, divisor: Number) -> Multiplier? {
  require divisor.size > 0

  var shift = max(@size - divisor.size, 0)
  var quotient = @to_float(divisor.size + shift) / divisor.to_float(divisor.size)
  if shift > 0 and quotient.abs() < 32.0 {
    shift -= 1
    quotient *= radix
  }

  // The margin keeps a remainder of one half from changing its sign forever.
  if quotient.abs() < 0.501 { return none }
  Multiplier { factor: nearest_int(quotient), shift }
}

fn nearest_int(x: F64) -> Int {
  x.round().to_int() else panic("a float doesn't fit in a word")
}

// Sets cos and sin to a and b divided by their hypotenuse, with `fraction_words` after the point.
// Their ratio has full precision, so a rotation by them clears b. The hypotenuse is only a float,
// which spares a long square root and division, and stretches the plane by a harmless 2^-52 or so.
pub fn set_direction(
  a: Number,
  b: Number,
  fraction_words: Size,
  edit cos: Number,
  edit sin: Number,
) {
  require a.size > 0 or b.size > 0

  unit = max(a.size, b.size) - 1
  inverse = radix / a.to_float(unit).hypot(b.to_float(unit))
  scale = [nearest_int((inverse - inverse.round()) * radix), nearest_int(inverse)]
  cos.clear()
  cos.add_product(a.digits(), scale, fraction_words - unit - 2)
  sin.clear()
  sin.add_product(b.digits(), scale, fraction_words - unit - 2)
}

pub fn Number.negate(edit self) {
  var carry = i128(0), at = 0
  while at < @size or carry != 0 {
    carry -= @words[at]
    @words[at] = take_word(edit carry)
    at += 1
  }

  @trim(at)
}

// Multiplies a matrix of numbers, in place, by a square one of words that's stored row by row. A
// weight has at most 53 bits. The lowest `dropped` words of each number are taken as zero.
// `scratch` needs room for a whole column.
pub fn multiply_matrix(
  weights: [Int],
  edit rows: [List<Number>],
  dropped: Size,
  edit scratch: [Int],
) {
  require rows.size > 0, weights.size == rows.size * rows.size
  claim never allocates

  n = rows.size
  for column in 0..rows[0].size {
    var size = dropped
    for row in rows { size = max(size, row[column].size) }

    // Words of the same place go side by side, so that each word of a result is one dot product.
    for k, row in rows {
      for at, word in row[column].words[dropped..size] { scratch[at * n + k] = word }
    }

    for i, edit row in rows {
      row[column].set_combination(weights[i * n..(i + 1) * n], scratch, dropped, size)
    }
  }
}

// Sets the words from `start` to `end`, and any that they carry into, to weighted sums of `places`.
fn Number.set_combination(edit self, weights: [Int], places: [Int], start: Size, end: Size) {
  n = weights.size
  var carry = i128(0), at = start
  @words[..start].fill(0)
  while at < end or carry != 0 {
    if at < end {
      carry += dot(weights, places[(at - start) * n..(at - start + 1) * n])
    }

    @words[at] = take_word(edit carry)
    at += 1
  }

  @trim(at)
}

inline fn dot(a: [Int], b: [Int]) -> i128 {
  require a.size == b.size

  var sum = i128(0)
  for k in 0..a.size { sum += i128(a[k]) * b[k] }
  sum
}
