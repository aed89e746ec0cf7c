// What a written decimal says about a real number.
import big { Integer, Nat }
import system

// Every real number from (center - radius) / 10^places to (center + radius) / 10^places.
pub data Interval { center: Integer, radius: Nat, places: Size }

pub fn power_of_ten(exponent: Size) -> Integer {
  claim result.value() == big.power(10, exponent)

  Integer.from_int(10).pow(exponent)
}

// Reads a decimal such as "-3.14" or ".5". It may have been rounded or cut off, so it's uncertain
// by one unit in its last place. A number with no point is exact.
pub fn parse(text: Str) -> Interval? {
  unsigned = text.strip_prefix("-") else text.strip_prefix("+") else text
  (whole, after_point) = unsigned.cut('.')
  fraction = after_point else ""
  magnitude = try Nat.parse_decimal("{whole}{fraction}", system.no_limit)
  Interval {
    center: Integer.from_sign_and_magnitude(text.starts_with("-"), magnitude),
    radius: Nat.from_u64(if after_point is none { 0 } else { 1 }),
    places: fraction.size,
  }
}

pub fn Interval.is_exact(self) -> Bool { @radius.is_zero() }

pub fn Interval.may_be_zero(self) -> Bool { @center.magnitude.compare(@radius) <= 0 }

// Counts the digits of the center, from the first that isn't zero.
pub fn Interval.significant_digits(self) -> Size { @center.magnitude.decimal().size }

// Returns the same real numbers, written with more places.
pub fn Interval.rescaled(self, places: Size) -> Interval {
  require places >= @places
  claim result.places == places
  claim result.center.value() == @center.value() * big.power(10, places - @places)
  claim result.radius.value() == @radius.value() * big.power(10, places - @places)

  factor = power_of_ten(places - @places)
  Interval { center: @center.mul(factor), radius: @radius.mul(factor.magnitude), places }
}

// Returns what would be known if the last `count` digits had never been written.
pub fn Interval.without_last_digits(self, count: Size) -> Interval {
  unit = power_of_ten(count).magnitude
  division = @center.magnitude.div_rem(unit) else panic("a power of ten isn't zero")
  Interval {
    center: Integer.from_sign_and_magnitude(@center.negative, division.quotient.mul(unit)),
    radius: unit,
    places: @places,
  }
}

// Returns the log2 of the radius, in units of the last place.
pub fn Interval.radius_log2(self) -> F64 { log2(@radius) }

// Returns a number's log2, which is minus infinity for zero.
pub fn log2(number: Nat) -> F64 {
  dropped = max(number.bit_length() - 64, 0)
  leading = number.shr(dropped).to_u64() else panic("only 64 bits are left")
  F64(leading).log2() + F64(dropped)
}
