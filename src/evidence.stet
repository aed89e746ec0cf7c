// How many digits support a relation, and whether they're enough to set it apart from chance.
import big { Integer, Nat }
import ./interval { Interval, log2 }

// A coincidence has about one chance in a million of matching this many digits.
const convincing_digits = 6

pub type Support =
  | exact  // Only whole numbers take part.
  | digits(total: Int, withheld: Int)

// Returns how many digits of its largest term a relation cancels, and how many of those the search
// couldn't see. The values are those that were supplied, and those that were searched.
pub fn support(coefficients: [Integer], supplied: [Interval], seen: [Interval]) -> Support {
  noise = uncertainty(coefficients, supplied)
  if noise.is_zero() { return :exact }
  total = digits_between(noise, largest_term(coefficients, supplied))
  :digits(total, min(total, digits_between(noise, uncertainty(coefficients, seen))))
}

// Says whether a confirmed relation is unlikely to be chance. Either it predicted enough withheld
// digits, or it's much shorter than the digits that it explains.
pub fn Support.is_convincing(self, coefficients: [Integer]) -> Bool {
  match self {
    :exact => true
    :digits(total, withheld) => withheld >= convincing_digits or is_striking(coefficients, total)
  }
}

// Returns how many of the searched digits a candidate fits, if they're too many to be chance.
pub fn striking_fit(coefficients: [Integer], seen: [Interval]) -> Int? {
  :digits(total, _) = support(coefficients, seen, seen) else return none
  if is_striking(coefficients, total) { total } else { none }
}

// Among 10^k candidates, one can be expected to cancel k digits by chance. This counts those with
// as many terms as this one, and no larger coefficient.
fn is_striking(coefficients: [Integer], cancelled_digits: Int) -> Bool {
  var height = 0.0
  for coefficient in coefficients { height = max(height, log2(coefficient.magnitude)) }

  var candidates_log2 = 0.0
  for term in 0..coefficients.count(coefficient => not coefficient.is_zero()) {
    candidates_log2 += 1.0 + height + (F64(coefficients.size - term) / F64(term + 1)).log2()
  }

  F64(cancelled_digits - convincing_digits) >= candidates_log2 * F64(2).log10()
}

fn uncertainty(coefficients: [Integer], values: [Interval]) -> Nat {
  var sum = Nat.zero()
  for i, value in values { sum = sum.add(coefficients[i].magnitude.mul(value.radius)) }
  sum
}

fn largest_term(coefficients: [Integer], values: [Interval]) -> Nat {
  var largest = Nat.zero()
  for i, value in values {
    term = coefficients[i].magnitude.mul(value.center.magnitude)
    if term.compare(largest) > 0 { largest = term }
  }

  largest
}

// Returns the whole powers of ten from one size up to another. It forgives a ratio that falls
// short of a power of ten only by rounding.
fn digits_between(small: Nat, large: Nat) -> Int {
  digits = (log2(large) - log2(small)) * F64(2).log10() + 0.001
  if digits < 0.0 { return 0 }
  digits.to_int() else panic("the smaller size isn't zero")
}
