// Tells what a long search would report, for a small part of its cost, when that's beyond doubt.
// Anything that's close or unusual is left to the search.
//
// Two bounds decide. One has only the searched digits, and shows whether any combination fits them
// better than chance would. The other has withheld digits too, and shows that the exact check would
// refuse any candidate. Neither can propose a relation.
import big { Integer, Nat }
import parallel
import ./bound { Bound }
import ./forecast { Forecast }
import ./interval { Interval, log2, power_of_ten }
import ./pslq { Candidate }
import ./subject { Searched, Subject }

// With less precision than this, in bits, a search is quick and the forecasts are rough.
const least_precision = 64.0

// The bits that each coefficient needs room for, if the search is to follow its forecast.
const least_room = 6.0

// A drop of this many digits is well past those that convince.
const least_drop = 8.0

// A bound can follow a ratio between its first two numbers of up to this many bits.
const lopsided_bits = 20

// A combination is unusually short if one search in 2^10 would have it by chance.
const chance_bits = 10.0

// From this many rows, swaps of neighbors can leave such a combination hidden.
const deep_rows = 32

// Two bounds of this many rows are worth a core each.
const parallel_rows = 16

pub type Outlook =
  | nothing(Forecast)   // The search would end in a coincidence, which wouldn't be reported.
  | lone(longest: F64)  // The search would end in any relation whose norm has at most these bits.
  | unknown

fn outlook(edit seen: Bound, supplied: Bound, expected: Forecast) -> Outlook {
  if expected.has_room(least_room)
      and is_ordinary(edit seen, expected)
      and supplied.least_norm() > expected.longest_candidate() {
    return :nothing(expected)
  }

  lone(seen, expected)
}

// The search meets a relation by the time that its own bound reaches it, and its combinations are
// then longer by twice the tilt. None of those may cancel, and there has to be a drop to spare.
fn lone(seen: Bound, expected: Forecast) -> Outlook {
  others = min(seen.least_norm_but_one(), expected.norm - expected.tilt())
  :lone(others - 2.0 * max(expected.tilt(), 0.0) - expected.scatter(50.0))
}

// Returns the lean search's candidate, if the plain search would have ended in it too.
pub fn Outlook.confirmed(self, lean: fn() -> Candidate?) -> Candidate? {
  :lone(longest) = self else return none
  found = try lean()
  var squares = Nat.zero()
  for each in found.coefficients { squares = squares.add(each.magnitude.mul(each.magnitude)) }
  if 0.5 * log2(squares) <= longest and found.drop >= least_drop { found } else { none }
}

// Returns the bits of a norm that no relation is under, apart from the one that's confirmed.
pub fn Outlook.clearance(self) -> F64 {
  match self {
    :nothing(expected) => expected.norm - expected.tilt()
    :lone(longest) => longest
    :unknown => 0.0
  }
}

// Says whether H looks like that of random numbers. A near miss is a combination that's short,
// which raises the diagonal's last entry, or one of the usual length whose sum is unusually small.
// test/near_misses.py, step.tests and polynomial.tests have inputs whose reports a looser rule
// would lose.
fn is_ordinary(edit seen: Bound, expected: Forecast) -> Bool {
  (largest, last) = seen.unevenness() else return false
  by_chance = chance_bits / F64(expected.count) - expected.shortest_by_chance()
  largest < expected.tilt() + 0.2 + min(expected.scatter(7.0), 3.0)
    and last < min(0.2 - expected.tilt() + expected.scatter(9.0), by_chance)
    and seen.share_of_sum() * F64(expected.count) > 1e-7
    and (expected.count < deep_rows or seen.last_if_deepened() < by_chance)
}

// Returns the precisions for the two bounds. The second takes only the withheld digits that it
// needs to rise past the longest candidate.
fn precisions(seen: Forecast, supplied: Forecast) -> (Size, Size)? {
  if not (least_precision <= seen.precision < F64.infinity()) { return none }
  needed = seen.precision + F64(seen.count) * (2.0 * seen.tilt() + 2.5) + 30.0
  (whole_bits(seen.precision), whole_bits(min(supplied.precision, needed)))
}

// The margin covers the rounding of the logarithms.
fn whole_bits(bits: F64) -> Size { (bits - 0.01).to_int() else panic("the precision is finite") }

// Two numbers are as quick to search as to bound, and with only a few bits for each number, no
// answer is beyond doubt.
pub fn may_pay(seen: [Interval]) -> Bool {
  seen.size > 2 and forecast.of_values(seen).norm >= least_room
}

// Says what a search of these numbers would find. Each list has the same number of places
// throughout.
pub fn linear(searched: Searched, supplied: [Interval]) -> Outlook {
  seen = searched.values
  expected = forecast.of_values(seen)
  (seen_bits, supplied_bits) =
    precisions(expected, forecast.of_values(supplied)) else return :unknown

  // Measured against a number that's far above them, the others look like relations at first. A
  // bound that starts from the next largest is looser, but can still show that a relation is alone.
  order = pslq.by_magnitude(seen).reversed()
  lead = seen[order[0]].center.magnitude.bit_length() - seen[order[1]].center.magnitude.bit_length()
  if lead > lopsided_bits {
    if F64(seen_bits - lead) < least_precision { return :unknown }
    bound = bound_for(seen, order[1..] + [order[0]], seen_bits - lead - 1) else return :unknown
    return lone(bound, expected)
  }

  bounds = parallel.both_complete(
    () => bound_for(seen, order, seen_bits),
    () => bound_for(supplied, order, supplied_bits),
  )

  (some(found), some(supplied_bound)) = take bounds else return :unknown
  var seen_bound = found
  outlook(edit seen_bound, supplied_bound, expected)
}

fn bound_for(values: [Interval], order: [Int], precision: Size) -> Bound? {
  var bound = Bound(precision)
  for k in 1..order.size {
    ratio = bound.ratio(values[order[k]].center, values[order[0]].center)
    if not bound.add(ratio, k == order.size - 1) { return none }
  }

  bound
}

// The bounds for the powers of a number, which rise a degree at a time.
pub type Degrees { x: Interval, degree: Size = 0, bounds: (Powers, Powers)? }

// If the number is above one, the powers are those of its reciprocal, which has the same
// polynomials written backward.
type Powers { bound: Bound, base: Integer, power: Integer }

pub fn Degrees.new(subject: Subject, highest: Size) -> Degrees {
  (seen, supplied) = (subject.seen, subject.constant.value)
  bits = precisions(forecast.of_powers(seen, highest), forecast.of_powers(supplied, highest))
  Degrees { x: seen, bounds: bits.map(each => (Powers(seen, each.0), Powers(supplied, each.1))) }
}

// Moves on to the next degree, and says what a search of it would find.
pub fn Degrees.next(edit self) -> Outlook {
  @degree += 1
  edit bounds = @bounds else return :unknown
  edit seen = bounds.0
  edit supplied = bounds.1
  (has_seen, has_supplied) = if @degree < parallel_rows {
    (seen.raise(), supplied.raise())
  } else {
    parallel.both_complete(() => seen.raise(), () => supplied.raise())
  }

  if has_seen and has_supplied {
    return outlook(edit seen.bound, supplied.bound, forecast.of_powers(@x, @degree))
  }

  @bounds = none
  :unknown
}

fn Powers.new(x: Interval, precision: Size) -> Powers {
  bound = Bound(precision)
  one = power_of_ten(x.places)
  is_small = x.center.magnitude.compare(one.magnitude) <= 0
  base = if is_small { bound.ratio(x.center, one) } else { bound.ratio(one, x.center) }
  Powers { power: bound.ratio(one, one), base, bound }
}

fn Powers.raise(edit self) -> Bool {
  @power = @power.mul(@base).shr(@bound.ratio_bits())
  @bound.add(@power, true)
}
