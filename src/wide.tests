import random
import ./samples { random_integer }

// Says whether x is within 2^-100 of exact / 2^unit, relative to its size.
fn Wide.is_near(self, exact: Integer, unit: Int) -> Bool {
  parts =
    [@high, @low].map(part => Integer.from_float(part.ldexp(unit).round()) else panic("finite"))
  parts[0].add(parts[1]).sub(exact).magnitude.shl(100).compare(exact.magnitude) <= 0
}

test "the arithmetic agrees with big integers to 100 bits" (seed: u64, digits: u8) {
  var rng = random.new(seed)
  (a, b) = (random_integer(edit rng, 50), random_integer(edit rng, 1 + Int(digits) % 70).abs())
  (x, y) = (Wide.from_integer(a, 160), Wide.from_integer(b, 160))
  expect x.is_near(a, 160) and y.is_near(b, 160)
  expect x.mul(y).is_near(a.mul(b), 320)
  expect x.mul(x).add(y).is_near(a.mul(a).add(b.shl(160)), 320)

  quotient = samples.quotient(Integer.from_int(1).shl(960), b)
  expect y.inverse_sqrt().is_near(quotient.magnitude.sqrt().to_integer(), 400)
}
