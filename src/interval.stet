// What a written decimal says about a real number.
part proofs/decimals

import big { Integer, Nat }
import system

pub const digits_per_bit = F64(2).log10()

// Every real number from (center - radius) / 10^places to (center + radius) / 10^places.
pub data Interval { center: Integer, radius: Nat, places: Size }

pub fn power_of_ten(exponent: Size) -> Integer {
  claim result.value() == big.power(10, exponent)

  Integer.from_int(10).pow(exponent)
}

spec fn digits_in(text: [u8]) -> [u8] { text.filter(c => c.is_digit()) }

// Every digit of the text counts, and the only uncertainty is one unit in the last place.
pub spec fn is_written_as(x: Interval, text: [u8]) -> Bool {
  units = value_of_digits(digits_in(text), 10)
  x.center.value() == (if text.has('-') { -units } else { units }) and match text.cut('.').1 {
    some(fraction) => x.places == digits_in(fraction).size and x.radius.value() == 1
    none => x.places == 0 and x.radius.value() == 0
  }
}

// The same digits, with the point this many places to the right. Past the last digit, zeros fill
// the gap, and the uncertainty is still one unit of that digit.
pub spec fn is_written_with_exponent(x: Interval, decimal: [u8], exponent: Int) -> Bool {
  fraction = decimal.cut('.').1 else return false
  places = digits_in(fraction).size - exponent
  unit = big.power(10, max(-places, 0))
  units = value_of_digits(digits_in(decimal), 10)
  x.center.value() == (if decimal.has('-') { -units } else { units }) * unit
    and x.places == max(places, 0)
    and x.radius.value() == unit
}

// The other's center, just as it's written, is among the interval's values.
pub spec fn could_be(x: Interval, other: Interval) -> Bool {
  (low, high) = (x.center.value() - x.radius.value(), x.center.value() + x.radius.value())
  scale = big.power(10, other.places)
  low * scale <= other.center.value() * big.power(10, x.places) <= high * scale
}

// Reads a decimal such as "-3.14" or ".5". It may have been rounded or cut off, so it's uncertain
// by one unit in its last place. A number with no point is exact.
pub fn parse(text: Str) -> Interval? {
  claim if result is some(x) { is_written_as(x, text) }
  claim if result is not none {
    every c in text.bytes { c is '0'..='9' | '.' | '+' | '-' }
  }

  unsigned = text.strip_prefix("-") else text.strip_prefix("+") else text
  (whole, after_point) = unsigned.cut('.')
  fraction = after_point else ""
  magnitude = try Nat.parse_decimal("{whole}{fraction}", system.no_limit)

  spec sign = text.bytes[..text.size - unsigned.size]
  spec point = if after_point is none { "".bytes } else { ".".bytes }
  prove text.bytes == sign + whole.bytes + point + fraction.bytes
  proof parts_of_decimal(sign, whole, point, fraction)

  Interval {
    center: Integer.from_sign_and_magnitude(text.starts_with("-"), magnitude),
    radius: Nat.from_u64(if after_point is none { 0 } else { 1 }),
    places: fraction.size,
  }
}

// Multiplies by 10^exponent. If the point moves past the last digit, the uncertainty goes with that
// digit, so 1.5 becomes 1500 give or take 100.
pub fn Interval.with_point_moved(self, exponent: Int) -> Interval {
  spec unit = big.power(10, max(exponent - @places, 0))
  claim result.places == max(@places - exponent, 0)
  claim result.center.value() == @center.value() * unit
  claim result.radius.value() == @radius.value() * unit

  // No exponent makes a number seem more precise, or less.
  claim result.is_exact() == @is_exact()
  claim result.center.value() * @radius.value() == @center.value() * result.radius.value()

  padded = @rescaled(max(@places, exponent))
  Interval { ..padded, places: padded.places - exponent }
}

pub fn Interval.is_exact(self) -> Bool {
  claim result == (@radius.value() == 0)

  @radius.is_zero()
}

pub fn Interval.may_be_zero(self) -> Bool { @center.magnitude.compare(@radius) <= 0 }

pub fn Interval.has_center_of(self, other: Interval) -> Bool {
  claim result == could_be(self, other)

  scale = power_of_ten(other.places)
  distance = @center.mul(scale).sub(other.center.mul(power_of_ten(@places))).abs()
  distance.compare(@radius.to_integer().mul(scale)) <= 0
}

// Counts the digits of the center, from the first that isn't zero.
pub fn Interval.significant_digits(self) -> Size { @center.magnitude.decimal().size }

// The same for a number as it was supplied, without any zeros that only its exponent stands for.
pub fn Interval.supplied_digits(self) -> Size {
  division = @center.magnitude.div_rem(@radius) else return @significant_digits()
  division.quotient.decimal().size
}

// Returns the same real numbers, written with more places.
pub fn Interval.rescaled(self, places: Size) -> Interval {
  require places >= @places
  claim result.places == places
  claim result.center.value() == @center.value() * big.power(10, places - @places)
  claim result.radius.value() == @radius.value() * big.power(10, places - @places)

  factor = power_of_ten(places - @places)
  Interval { center: @center.mul(factor), radius: @radius.mul(factor.magnitude), places }
}

// Returns the same real numbers, all with as many places as the longest.
pub fn at_common_scale(values: [Interval]) -> List<Interval> {
  places = values.map(value => value.places).max() else return []
  values.map(value => value.rescaled(places))
}

// Returns what would be known if a decimal's last `count` digits had never been written. Its radius
// is one unit of the last digit that was.
pub fn Interval.without_last_digits(self, count: Size) -> Interval {
  unit = @radius.mul(power_of_ten(count).magnitude)
  division = @center.magnitude.div_rem(unit) else panic("a decimal isn't exact")
  Interval {
    center: Integer.from_sign_and_magnitude(@center.negative, division.quotient.mul(unit)),
    radius: unit,
    places: @places,
  }
}

// Returns intervals that hold x^degree, …, x^2, x and 1, all with the same number of places.
pub fn Interval.powers(self, degree: Size) -> List<Interval> {
  // The powers of a small number need more places, or rounding would swamp their uncertainty.
  leading_zeros = max(@places - @significant_digits() + 1, 0)
  places = @places + leading_zeros * degree + 6
  x = @rescaled(places)
  one = power_of_ten(places)

  var powers: List<Interval> = [Interval { center: one, radius: Nat.zero(), places }, x]
  for k in 1..degree { powers.push(powers[k].times(x, one)) }
  powers[..degree + 1].reversed()
}

// Multiplies two intervals of the same scale, in which `one` stands for 1.
fn Interval.times(self, other: Interval, one: Integer) -> Interval {
  reach = @center.magnitude.add(@radius).mul(other.radius).add(other.center.magnitude.mul(@radius))
  center = @center.mul(other.center).div_rounded(one, :half_even) else panic("one isn't zero")
  radius = reach.div_rem(one.magnitude) else panic("one isn't zero")

  // Each of the two divisions may be off by a unit.
  Interval { center, radius: radius.quotient.add(Nat.from_u64(2)), places: @places }
}

// Returns the log2 of the radius, in units of the last place.
pub fn Interval.radius_log2(self) -> F64 { log2(@radius) }

// Returns a number's log2, which is minus infinity for zero.
pub fn log2(number: Nat) -> F64 {
  dropped = max(number.bit_length() - 64, 0)
  leading = number.shr(dropped).to_u64() else panic("only 64 bits are left")
  F64(leading).log2() + F64(dropped)
}
