// Numbers of about 104 bits, each the sum of two floats. They're often called double-doubles.
import big { Integer }

// `low` is at most half a unit in the last place of `high`.
pub data Wide { high: F64, low: F64 }

// Returns value / 2^unit.
pub fn Wide.from_integer(value: Integer, unit: Int) -> Wide {
  dropped = max(value.magnitude.bit_length() - 106, 0)
  leading = value.magnitude.shr(dropped)
  high = leading.shr(53).to_u64() else panic("only 53 bits are left")
  low = leading.low_bits(53).to_u64() else panic("only 53 bits are left")
  scale = F64(value.sign()).ldexp(dropped - unit)
  sum(F64(high).ldexp(53) * scale, F64(low) * scale)
}

// The first has to be the larger, or zero.
inline fn sum(large: F64, small: F64) -> Wide {
  high = large + small
  Wide { high, low: small - (high - large) }
}

pub inline fn Wide.neg(self) -> Wide { Wide { high: -@high, low: -@low } }

// Neither may be negative.
pub inline fn Wide.add(self, other: Wide) -> Wide {
  highs = sum(max(@high, other.high), min(@high, other.high))
  sum(highs.high, highs.low + (@low + other.low))
}

pub inline fn Wide.mul(self, other: Wide) -> Wide {
  high = @high * other.high
  sum(high, @high.mul_add(other.high, -high) + (@high * other.low + @low * other.high))
}

// One step of Newton's method doubles a float's precision.
pub inline fn Wide.inverse_sqrt(self) -> Wide {
  guess = Wide { high: 1.0 / @high.sqrt(), low: 0.0 }
  near_one = @mul(guess).mul(guess)
  sum(guess.high, 0.5 * guess.high * ((1.0 - near_one.high) - near_one.low))
}
