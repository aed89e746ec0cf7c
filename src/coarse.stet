// Sorts out what coarse searches find, into the combinations that only nearly cancel and those that
// could be relations. It has only the searched digits.
import big { Integer }
import parallel
import ./evidence
import ./forecast
import ./interval { digits_per_bit, log2 }
import ./lattice { nearest_quotient }
import ./pslq { Candidate }
import ./row { involved_in, is_all_zero, length_of, sum_of, without_number }
import ./span { Span, exact_quotient, minus_multiple }
import ./subject { Searched }

// With less precision than this, in bits, a drop can be too short for the lean search to notice.
const least_watched_precision = 128.0

// With fewer bits than this for each number, only a steep drop could stand out from chance.
const least_room = 3.0

// A combination nearly cancels if it beats chance by this many digits.
const least_merit = 3.0

// A quick test of whether any small combination could cancel, or nearly.
pub fn may_help(seen: Searched) -> Bool {
  expected = forecast.of_values(seen.values)
  (expected.precision < least_watched_precision and expected.norm >= least_room)
    or not seen.drops_evenly()
}

// A relation that's only known up to multiples of the combinations that nearly cancel.
pub data Lead {
  // Its likely forms that fit the searched digits, with the simplest first.
  forms: List<Candidate>,
  // Whether it has a number that's in none of those combinations. If not, it may just be two of
  // them that happen to cancel each other.
  stands_apart: Bool,
}

// What one coarse search has found.
type Haul {
  rows: List<List<Integer>>,
  // Combinations of those that only nearly cancel.
  near: List<List<Integer>>,
  dropped_from: F64,
}

// There are none unless a small combination nearly cancels.
pub fn leads(seen: Searched, known: [List<Integer>]) -> List<Lead> {
  // The first search keeps the most digits. The second also puts aside whatever is below a
  // relation's uncertainty, and the third all that could spoil a search.
  expected = forecast.of_values(seen.values)
  blurs = [expected.norm / 5.0, expected.norm, expected.precision / 2.0]
  hauls = parallel.map(blurs.filter_map(bits => bits.to_int(0, 1 << 40)), blur => {
    found = seen.search_coarsely(blur + 2, known)
    near = precise_first(found.rows, seen).filter(row => not fits(row, seen))
    Haul { rows: shortened(found.rows), near, dropped_from: found.dropped_from }
  })

  striking = hauls.flat_map(haul => haul.near.filter(row => merit(row, seen) > least_merit))
  if striking.is_empty() { return [] }
  hauls.flat_map(haul => {
    haul.rows.sorted_by(row => length_of(row)).filter_map(row => {
      forms = forms_of(row, haul, striking, seen)
      Lead { stands_apart: has_own_number((try forms.first()).coefficients, striking), forms }
    })
  })
}

fn has_own_number(row: [Integer], others: [List<Integer>]) -> Bool {
  any i, each in row {
    not each.is_zero() and others.all(other => other[i].is_zero())
  }
}

pub fn fits(row: [Integer], seen: Searched) -> Bool { sum_of(row, seen.values).may_be_zero() }

fn merit(row: [Integer], seen: Searched) -> F64 {
  evidence.digits_beyond_chance(row, sum_of(row, seen.values), seen.values)
}

fn shortened(rows: [List<Integer>]) -> List<List<Integer>> {
  first = rows.first() else return []
  var span = Span(copy rows, first.size)
  lattice.shorten(edit span, 0, rows.size)
  span.rows
}

// The least precise numbers weigh this many bits more than an exact one. More would only be slower.
const weight_bits = 32

// Returns rows that make up the same combinations, and do without the short numbers where they can.
// One that nearly cancels could otherwise hide in the difference of two relations.
fn precise_first(rows: [List<Integer>], seen: Searched) -> List<List<Integer>> {
  radii = seen.values.map(value => value.radius.bit_length())
  widest = max(radii.max() else 0, 1)
  weights = radii.map(bits => Integer.from_int(1).shl(bits * weight_bits / widest))
  weighted = rows.map(row => List.filled_by(row.size, i => row[i].mul(weights[i])))
  shortened(weighted).map(row => List.filled_by(row.size, i => exact_quotient(row[i], weights[i])))
}

fn forms_of(
  row: [Integer],
  haul: Haul,
  striking: [List<Integer>],
  seen: Searched,
) -> List<Candidate> {
  // Each has the most that its drop can be.
  var options: List<(List<Integer>, F64)> = [(copy row, F64.infinity())]
  for other in haul.near {
    // It may do without one of the combination's numbers, such as either of a pair.
    for i, each in other {
      if each.is_zero() or row[i].is_zero() { continue }
      options.push((without_number(row, i, other), F64.infinity()))
    }

    // Or the digits may be enough to measure the multiple. Only those below it then rule out
    // chance.
    step = sum_of(other, seen.values).center
    measured = minus_multiple(row, nearest_quotient(sum_of(row, seen.values).center, step), other)
    fall = log2(step.magnitude) - sum_of(measured, seen.values).radius_log2()
    options.push((measured, fall * digits_per_bit))
  }

  var forms = List<Candidate>()
  for (coefficients, most) in options.sorted_by(((coefficients, _)) => length_of(coefficients)) {
    if is_all_zero(coefficients) or not fits(coefficients, seen) { continue }
    promised = min(merit(coefficients, seen), most)
    if promised <= 0.0 { continue }

    // Its merit includes the digits of whatever nearly cancels within it, which any coincidence
    // would have too. So it also needs a fall, or else digits of its own.
    fall = (haul.dropped_from - sum_of(coefficients, seen.values).radius_log2()) * digits_per_bit
    drop = min(promised, max(fall, own_digits(coefficients, striking, seen)))
    forms.push(Candidate { coefficients, drop })
  }

  forms
}

// Returns how many digits of each of its numbers a row accounts for, beyond those that it takes to
// write. None count if it may just be one small gap measured in another.
fn own_digits(row: [Integer], striking: [List<Integer>], seen: Searched) -> F64 {
  involved = involved_in(row)
  loosest = involved.max_by(i => log2(row[i].magnitude) + seen.values[i].radius_log2())
    else panic("a form has a term")
  if striking.any(gap => explains(gap, row, loosest)) { return 0.0 }
  saved = involved.map(i => evidence.digits_saved(row, seen.values, i)).min()
  max(saved else panic("a form has a term"), 0.0)
}

// Says whether a simpler combination that nearly cancels already accounts for the first digits of
// the number at this position. One that has the row's whole term for that number may just be
// another form of the row, unless it's only a pair.
fn explains(gap: [Integer], row: [Integer], position: Int) -> Bool {
  if gap[position].is_zero() or length_of(gap) >= length_of(row) { return false }
  division = gap[position].div_rem_floor(row[position]) else panic("the row has the number")
  gap.count(each => not each.is_zero()) == 2 or not division.remainder.is_zero()
}
