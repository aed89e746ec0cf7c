// Why a candidate is believed. The exact check only shows that it fits the digits, which some large
// combination always does. Every rule that tells a relation or a near miss from chance is here.
//
// 1. A candidate gets a margin, according to how it was found. That's how many of the searched
//    digits it fits beyond what chance would.
// 2. A relation needs six digits from its margin and the withheld digits together, and a near miss
//    needs six from its margin alone. Neither may have an idle term.
// 3. A formula, and a relation among whole numbers that were searched apart, each have one more
//    test to pass.
//
// Throughout, `supplied` has the numbers with all their digits, and `seen` has them as they were
// searched. The numbers in a list all have the same number of places.
import big { Integer, Nat }
import ./interval { Interval, digits_per_bit, log2 }
import ./pslq { Candidate }
import ./row { Row, bits_to_write, involved_in, length_of, sum_of }

// A coincidence has about one chance in a million of matching this many digits.
const convincing_digits = 6.0

// A formula has to be this many digits shorter than what it accounts for. That's a digit under the
// searches' own bar, so as to overrule them only where they've been misled.
const least_saving = convincing_digits - 1.0

// A combination nearly cancels if it beats chance by this many digits.
const least_gap_digits = 3.0

// 1. The margins

pub type Margin { digits: F64 }

// Coefficients for a linear relation, and the margin that they were found with.
pub data Proposal { coefficients: Row, margin: Margin }

// If a search has ended in a candidate, its margin is the search's drop.
pub fn Proposal.of_search(candidate: Candidate) -> Proposal {
  Proposal { coefficients: candidate.coefficients, margin: Margin { digits: candidate.drop } }
}

// Each of many searches is another try for a coincidence, so each has more to show. The drop is
// left to luck, while counting the combinations of this size treats every small relation alike.
pub fn Proposal.of_one_among(searches: Size, candidate: Candidate, seen: [Interval]) -> Proposal {
  coefficients = candidate.coefficients
  counted = digits_beyond_chance(coefficients, sum_of(coefficients, seen), seen)
  digits = min(candidate.drop, counted - F64(searches).log10())
  Proposal { coefficients, margin: Margin { digits } }
}

// A gap is a small combination that nearly cancels.
pub fn is_gap(row: [Integer], seen: [Interval]) -> Bool {
  digits_beyond_chance(row, sum_of(row, seen), seen) > least_gap_digits
}

// Returns none if a row that a coarse search has led to is no better than chance. The search
// dropped from a sum of 2^dropped_from. If the digits were used to measure how much of another sum
// the row has, `measured_in` is that sum, and only the digits below it count.
pub fn Proposal.beside_gaps(
  row: [Integer],
  gaps: [Row],
  dropped_from: F64,
  measured_in: Integer?,
  seen: [Interval],
) -> Proposal? {
  sum = sum_of(row, seen)
  var most = digits_beyond_chance(row, sum, seen)
  if measured_in is some(unit) {
    most = min(most, (log2(unit.magnitude) - sum.radius_log2()) * digits_per_bit)
  }

  if most <= 0.0 { return none }

  // Those include the digits of whatever nearly cancels within the row, which any coincidence would
  // have too. So it also needs a drop, or else digits of its own.
  drop = (dropped_from - sum.radius_log2()) * digits_per_bit
  digits = min(most, max(drop, own_digits(row, gaps, seen)))
  Proposal { coefficients: copy row, margin: Margin { digits } }
}

// Returns how many digits of each of its numbers a row accounts for, beyond those that it takes to
// write. None count if it may just be one small gap measured in another.
fn own_digits(row: [Integer], gaps: [List<Integer>], seen: [Interval]) -> F64 {
  involved = involved_in(row)
  loosest = involved.max_by(i => log2(row[i].magnitude) + seen[i].radius_log2())
    else panic("a form has a term")
  if gaps.any(gap => explains(gap, row, loosest)) { return 0.0 }
  saved = involved.map(i => digits_saved(row, seen, i)).min()
  max(saved else panic("a form has a term"), 0.0)
}

// Says whether a simpler combination that nearly cancels already accounts for the first digits of
// the number at this position. One that has the row's whole term for that number may just be
// another form of the row, unless it's only a pair.
fn explains(gap: [Integer], row: [Integer], position: Int) -> Bool {
  if gap[position].is_zero() or length_of(gap) >= length_of(row) { return false }
  division = gap[position].div_rem_floor(row[position]) else panic("the row has the number")
  gap.count(each => not each.is_zero()) == 2 or not division.remainder.is_zero()
}

// A combination of two near misses is only as good as the weaker.
pub fn Margin.of_both(first: Margin, second: Margin) -> Margin {
  Margin { digits: min(first.digits, second.digits) }
}

// A row that follows from relations which chance can't explain needs no margin of its own.
pub fn Margin.inherited() -> Margin { Margin { digits: F64.infinity() } }

// Says whether it would convince with no help from the withheld digits.
pub fn Margin.is_enough_alone(self) -> Bool { @digits >= convincing_digits }

// Returns as much of a linear candidate's margin as its coefficients' size allows. Beside two gaps,
// a search can drop to a coincidence from a combination that's far larger than the best of its
// size.
pub fn Proposal.credible_margin(self, seen: [Interval]) -> F64 {
  // There are at least this many smaller combinations, and one of them may cancel by chance.
  rivals = @coefficients.sum(each => max(log2(each.magnitude), 0.0))
  cancelled = log2(largest_term(@coefficients, seen)) - log2(uncertainty(@coefficients, seen))

  // The extra digit leaves an ordinary search's luck alone.
  min(@margin.digits, max((cancelled - rivals) * digits_per_bit + 1.0, 0.0))
}

// 2. Relations and near misses

pub type Support =
  | exact  // Only whole numbers take part.
  | digits(total: Int, withheld: Int)

// Each of these three returns a confirmed relation's support, if that's enough to show it.
pub fn linear_support(proposal: Proposal, supplied: [Interval], seen: [Interval]) -> Support? {
  convincing_support(proposal.coefficients, proposal.credible_margin(seen), supplied, seen)
}

pub fn polynomial_support(found: Candidate, supplied: [Interval], seen: [Interval]) -> Support? {
  convincing_support(found.coefficients, found.drop, supplied, seen)
}

pub fn inherited_support(row: [Integer], supplied: [Interval], seen: [Interval]) -> Support? {
  convincing_support(row, Margin.inherited().digits, supplied, seen)
}

// Each of these two returns how many searched digits a refuted candidate fits, if it's a near miss.
pub fn linear_near_miss(proposal: Proposal, seen: [Interval]) -> Int? {
  striking_fit(proposal.coefficients, proposal.credible_margin(seen), seen)
}

pub fn polynomial_near_miss(found: Candidate, seen: [Interval]) -> Int? {
  striking_fit(found.coefficients, found.drop, seen)
}

fn convincing_support(
  coefficients: [Integer],
  margin: F64,
  supplied: [Interval],
  seen: [Interval],
) -> Support? {
  found = support(coefficients, supplied, seen)
  if found.is_convincing(margin) and not has_idle_term(coefficients, seen) { found } else { none }
}

// A coincidence would have had to make the margin, and then match the withheld digits too. Those
// count only as far as the digits that cancel, since a tiny input makes a large drop by itself.
fn Support.is_convincing(self, margin: F64) -> Bool {
  match self {
    :exact => true
    :digits(total, withheld) => min(margin + F64(withheld), F64(total)) >= convincing_digits
  }
}

// Returns how many of the searched digits a candidate fits, if its margin is too large for chance.
pub fn striking_fit(coefficients: [Integer], margin: F64, seen: [Interval]) -> Int? {
  if has_idle_term(coefficients, seen) { return none }
  :digits(total, _) = support(coefficients, seen, seen) else return none
  if min(margin, F64(total)) >= convincing_digits { total } else { none }
}

// A term that's within the sum's uncertainty would fit with any smaller coefficient, so no digit
// supports the one that it has.
fn has_idle_term(coefficients: [Integer], values: [Interval]) -> Bool {
  noise = uncertainty(coefficients, values)
  for i, value in values {
    if coefficients[i].is_zero() { continue }
    if coefficients[i].magnitude.mul(value.center.magnitude).compare(noise) <= 0 { return true }
  }

  false
}

// 3. The further tests

// Says whether a formula for the first number takes nearly as long to write as the digits that it
// accounts for. If two other numbers nearly cancel, some fraction of their difference fits any
// small unknown, and seems to cancel all the digits that they share.
pub fn is_contrived(coefficients: [Integer], values: [Interval]) -> Bool {
  digits_saved(coefficients, values, 0) < least_saving
}

// Whole numbers always have some relation. This says whether one is far smaller than chance would
// give.
pub fn is_surprisingly_small(coefficients: [Integer], wholes: [Interval]) -> Bool {
  // The nearest that another combination can come is one.
  miss = Interval { center: Integer.from_int(1), radius: Nat.zero(), places: 0 }
  digits_beyond_chance(coefficients, miss, wholes) >= convincing_digits
}

// The measures that those rules use

// Returns how many digits of its largest term a relation cancels, and how many of those the search
// couldn't see.
fn support(coefficients: [Integer], supplied: [Interval], seen: [Interval]) -> Support {
  noise = uncertainty(coefficients, supplied)
  if noise.is_zero() { return :exact }
  total = digits_between(noise, largest_term(coefficients, supplied))
  :digits(total, min(total, digits_between(noise, uncertainty(coefficients, seen))))
}

// Returns how many more digits a combination cancels than the best of its size would by chance.
fn digits_beyond_chance(coefficients: [Integer], sum: Interval, values: [Interval]) -> F64 {
  largest = coefficients.map(each => bits_to_write(each)).max() else panic("there are numbers")
  rest = max(log2(sum.center.magnitude), sum.radius_log2())
  (log2(largest_term(coefficients, values)) - rest - F64(values.size) * largest) * digits_per_bit
}

// Returns how many more of one number's digits a combination accounts for than it takes to
// write its coefficients. Other terms that nearly cancel each other add nothing to this.
fn digits_saved(coefficients: [Integer], values: [Interval], position: Int) -> F64 {
  own_term = coefficients[position].magnitude.mul(values[position].center.magnitude)
  accounted_for = log2(own_term) - log2(uncertainty(coefficients, values))
  (accounted_for - length_of(coefficients)) * digits_per_bit
}

fn uncertainty(coefficients: [Integer], values: [Interval]) -> Nat {
  var sum = Nat.zero()
  for i, value in values { sum = sum.add(coefficients[i].magnitude.mul(value.radius)) }
  sum
}

fn largest_term(coefficients: [Integer], values: [Interval]) -> Nat {
  var largest = Nat.zero()
  for i, value in values {
    term = coefficients[i].magnitude.mul(value.center.magnitude)
    if term.compare(largest) > 0 { largest = term }
  }

  largest
}

// Returns the whole powers of ten from one size up to another. It forgives a ratio that falls
// short of a power of ten only by rounding.
fn digits_between(small: Nat, large: Nat) -> Int {
  digits = (log2(large) - log2(small)) * digits_per_bit + 0.001
  if digits < 0.0 { return 0 }
  digits.to_int() else panic("the smaller size isn't zero")
}
