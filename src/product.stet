// Reads a product of built-in constants, such as pi^2*ln2 or 1/pi, and works out its digits.
import ./bracket { Bracket }
import ./familiar { Familiar, numeral }
import ./interval { Interval }

const least_places = 20

// The work is done to this many more digits, which is nearly always enough for its rounding.
const guard_digits = 20

// A constant that divides has a negative power.
pub type Product { powers: Map<Familiar, Int> }

const operators = ascii_set("*/")

pub fn parse(text: [u8]) -> Product? {
  var powers = Map<Familiar, Int>()
  var rest = text.strip_prefix("1/") else text, divides = text.starts_with("1/")
  loop {
    end = rest.find_in(operators) else rest.size
    (name, exponent) = rest[..end].cut('^')
    power = try numeral(exponent else "1")
    if power > 99 { return none }
    powers.get_or_insert(try Familiar.named(name), 0) += if divides { -power } else { power }

    if end == rest.size { return Product { powers } }
    divides = rest[end] == '/'
    rest = rest[end + 1..]
  }
}

// Returns this many significant digits, or more if that would be too few places.
pub fn Product.value(self, digits: Size) -> Interval {
  claim result.radius.value() == 1 and result.places >= 20

  var working = digits + guard_digits
  loop {
    found = @bracket(working)
    whole_digits = found.whole_digits()
    places = max(digits - whole_digits, least_places)
    if found.to_decimal(places) is some(decimal) { return decimal }
    working = max(working, whole_digits + places) + guard_digits
  }
}

fn Product.bracket(self, digits: Size) -> Bracket {
  var total = Bracket.exactly(1, 0)
  for constant, power in @powers {
    var base = constant.bracket(digits), left = power.abs()
    if power < 0 { base = Bracket.exactly(1, digits).over(base) }
    while left > 0 {
      if left % 2 == 1 { total = total.times(base, digits) }
      left /= 2
      if left > 0 { base = base.times(base, digits) }
    }
  }

  total
}
