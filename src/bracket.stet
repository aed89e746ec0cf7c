// Arithmetic on positive real numbers that are known to lie between two decimals. Every step rounds
// outward, so the true value is never lost.
import big { Nat, power }
import ./interval { Interval, power_of_ten }

// Every real number from low / 10^places to high / 10^places.
pub data Bracket { low: Nat, high: Nat, places: Size }

pub fn whole(n: Int) -> Nat {
  claim result.value() == n

  Nat.from_u64(u64(n))
}

pub fn Bracket.exactly(n: Int, places: Size) -> Bracket {
  claim result.low.value() == n * power(10, places)
  claim result.high.value() == n * power(10, places) and result.places == places

  units = power_of_ten(places).magnitude.mul(whole(n))
  Bracket { low: units, high: units, places }
}

fn divide_down(top: Nat, bottom: Nat) -> Nat {
  claim result.value() * bottom.value() <= top.value()

  (top.div_rem(bottom) else panic("the divisor isn't zero")).quotient
}

fn divide_up(top: Nat, bottom: Nat) -> Nat {
  claim result.value() * bottom.value() >= top.value()

  division = top.div_rem(bottom) else panic("the divisor isn't zero")
  if division.remainder.is_zero() { division.quotient } else { division.quotient.add(whole(1)) }
}

pub fn Bracket.plus(self, other: Bracket) -> Bracket {
  require @places == other.places
  claim result.low.value() == @low.value() + other.low.value()
  claim result.high.value() == @high.value() + other.high.value() and result.places == @places

  Bracket { low: @low.add(other.low), high: @high.add(other.high), places: @places }
}

pub fn Bracket.minus(self, other: Bracket) -> Bracket {
  require @places == other.places
  claim result.low.value() == @low.value() - other.high.value()
  claim result.high.value() == @high.value() - other.low.value() and result.places == @places

  Bracket {
    low: @low.checked_sub(other.high) else panic("the difference is positive"),
    high: @high.checked_sub(other.low) else panic("the difference is positive"),
    places: @places,
  }
}

// Allows for an error of this many units of the last place, either way.
pub fn Bracket.widened(self, units: Int) -> Bracket {
  claim result.low.value() == @low.value() - units
  claim result.high.value() == @high.value() + units and result.places == @places

  low = @low.checked_sub(whole(units)) else panic("the error is less than the number")
  Bracket { low, high: @high.add(whole(units)), places: @places }
}

// Multiplies by top / bottom.
pub fn Bracket.scaled(self, top: Nat, bottom: Nat) -> Bracket {
  claim result.low.value() * bottom.value() <= @low.value() * top.value()
  claim result.high.value() * bottom.value() >= @high.value() * top.value()
  claim result.places == @places

  Bracket {
    low: divide_down(@low.mul(top), bottom),
    high: divide_up(@high.mul(top), bottom),
    places: @places,
  }
}

pub fn Bracket.over(self, other: Bracket) -> Bracket {
  claim result.low.value() * other.high.value() <= @low.value() * power(10, other.places)
  claim result.high.value() * other.low.value() >= @high.value() * power(10, other.places)
  claim result.places == @places

  one = power_of_ten(other.places).magnitude
  Bracket {
    low: divide_down(@low.mul(one), other.high),
    high: divide_up(@high.mul(one), other.low),
    places: @places,
  }
}

// Keeps about this many significant digits, or all of those before the point.
pub fn Bracket.times(self, other: Bracket, digits: Size) -> Bracket {
  spec dropped_unit = power(10, @places + other.places - result.places)
  claim result.places <= @places + other.places
  claim result.low.value() * dropped_unit <= @low.value() * other.low.value()
  claim result.high.value() * dropped_unit >= @high.value() * other.high.value()

  (low, high, places) = (@low.mul(other.low), @high.mul(other.high), @places + other.places)

  // A bit is worth a little over 0.30102 of a digit.
  dropped = (high.bit_length() * 30_102 / 100_000 - digits).clamp(0, places)
  unit = power_of_ten(dropped).magnitude
  Bracket { low: divide_down(low, unit), high: divide_up(high, unit), places: places - dropped }
}

// Counts the digits before the point, or is minus the count of zeros after it.
pub fn Bracket.whole_digits(self) -> Int { @high.decimal().size - @places }

// Returns a decimal of this many places that's within one unit of every number in the bracket,
// unless the bracket is too wide for that.
pub fn Bracket.to_decimal(self, places: Size) -> Interval? {
  claim if result is some(x) { x.places == places and x.radius.value() == 1 }
  claim if result is some(x) {
    (x.center.value() - 1) * power(10, @places) <= @low.value() * power(10, places)
      and @high.value() * power(10, places) <= (x.center.value() + 1) * power(10, @places)
  }

  (from, to) = (power_of_ten(@places), power_of_ten(places))
  (low, high) = (@low.to_integer().mul(to), @high.to_integer().mul(to))
  center = low.add(high).div_rounded(from.mul_int(2), :half_even) else panic("from isn't zero")
  if center.sub_int(1).mul(from).compare(low) > 0 { return none }
  if center.add_int(1).mul(from).compare(high) < 0 { return none }
  Interval { center, radius: whole(1), places }
}
