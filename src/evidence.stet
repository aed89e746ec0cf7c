// How many digits support a relation, and whether they're enough to set it apart from chance.
import big { Integer, Nat }
import ./interval { Interval, digits_per_bit, log2 }
import ./row { bits_to_write, length_of }

// A coincidence has about one chance in a million of matching this many digits.
pub const convincing_digits = 6.0

pub type Support =
  | exact  // Only whole numbers take part.
  | digits(total: Int, withheld: Int)

// Returns how many digits of its largest term a relation cancels, and how many of those the search
// couldn't see. The values are those that were supplied, and those that were searched.
fn support(coefficients: [Integer], supplied: [Interval], seen: [Interval]) -> Support {
  noise = uncertainty(coefficients, supplied)
  if noise.is_zero() { return :exact }
  total = digits_between(noise, largest_term(coefficients, supplied))
  :digits(total, min(total, digits_between(noise, uncertainty(coefficients, seen))))
}

// Says whether a confirmed relation is unlikely to be chance. A coincidence would have had to make
// the search's last drop, and then match the withheld digits too. A drop counts only as far as
// the digits that cancel, since a tiny input makes a large drop by itself.
fn Support.is_convincing(self, drop: F64) -> Bool {
  match self {
    :exact => true
    :digits(total, withheld) => min(drop + F64(withheld), F64(total)) >= convincing_digits
  }
}

// Returns a confirmed relation's support, if that's enough to show it.
pub fn convincing_support(
  coefficients: [Integer],
  drop: F64,
  supplied: [Interval],
  seen: [Interval],
) -> Support? {
  found = support(coefficients, supplied, seen)
  if found.is_convincing(drop) and not has_idle_term(coefficients, seen) { found } else { none }
}

// Returns how many of the searched digits a candidate fits, if its drop is too large to be chance.
pub fn striking_fit(coefficients: [Integer], drop: F64, seen: [Interval]) -> Int? {
  if has_idle_term(coefficients, seen) { return none }
  :digits(total, _) = support(coefficients, seen, seen) else return none
  if min(drop, F64(total)) >= convincing_digits { total } else { none }
}

// Returns how many more digits a combination cancels than the best of its size would by chance.
pub fn digits_beyond_chance(coefficients: [Integer], sum: Interval, values: [Interval]) -> F64 {
  largest = coefficients.map(each => bits_to_write(each)).max() else panic("there are numbers")
  rest = max(log2(sum.center.magnitude), sum.radius_log2())
  (log2(largest_term(coefficients, values)) - rest - F64(values.size) * largest) * digits_per_bit
}

// Returns as much of a drop as the coefficients' size allows. Beside two gaps, a search can drop
// to a coincidence from a combination that's far larger than the best of its size.
pub fn credible_drop(coefficients: [Integer], drop: F64, seen: [Interval]) -> F64 {
  // There are at least this many smaller combinations, and one of them may cancel by chance.
  rivals = coefficients.sum(each => max(log2(each.magnitude), 0.0))
  cancelled = log2(largest_term(coefficients, seen)) - log2(uncertainty(coefficients, seen))

  // The extra digit leaves an ordinary search's luck alone.
  min(drop, max((cancelled - rivals) * digits_per_bit + 1.0, 0.0))
}

// Returns how many more of one number's digits a combination accounts for than it takes to
// write its coefficients. Other terms that nearly cancel each other add nothing to this.
pub fn digits_saved(coefficients: [Integer], values: [Interval], position: Int = 0) -> F64 {
  own_term = coefficients[position].magnitude.mul(values[position].center.magnitude)
  length = length_of(coefficients)
  (log2(own_term) - log2(uncertainty(coefficients, values)) - length) * digits_per_bit
}

// A term that's within the sum's uncertainty would fit with any smaller coefficient, so no digit
// supports the one that it has.
fn has_idle_term(coefficients: [Integer], values: [Interval]) -> Bool {
  noise = uncertainty(coefficients, values)
  for i, value in values {
    if coefficients[i].is_zero() { continue }
    if coefficients[i].magnitude.mul(value.center.magnitude).compare(noise) <= 0 { return true }
  }

  false
}

fn uncertainty(coefficients: [Integer], values: [Interval]) -> Nat {
  var sum = Nat.zero()
  for i, value in values { sum = sum.add(coefficients[i].magnitude.mul(value.radius)) }
  sum
}

fn largest_term(coefficients: [Integer], values: [Interval]) -> Nat {
  var largest = Nat.zero()
  for i, value in values {
    term = coefficients[i].magnitude.mul(value.center.magnitude)
    if term.compare(largest) > 0 { largest = term }
  }

  largest
}

// Returns the whole powers of ten from one size up to another. It forgives a ratio that falls
// short of a power of ten only by rounding.
fn digits_between(small: Nat, large: Nat) -> Int {
  digits = (log2(large) - log2(small)) * digits_per_bit + 0.001
  if digits < 0.0 { return 0 }
  digits.to_int() else panic("the smaller size isn't zero")
}
