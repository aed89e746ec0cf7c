// Sorts out what coarse searches find, into the combinations that only nearly cancel and the leads
// that could be relations. It has only the searched digits.
import big { Integer }
import parallel
import ./evidence { Proposal }
import ./forecast
import ./lattice { nearest_quotient }
import ./row { Row, involved_in, is_all_zero, length_of, sum_of, without_number }
import ./span { Span, exact_quotient, minus_multiple }
import ./subject { Searched }

// With less precision than this, in bits, a drop can be too short for the lean search to notice.
const least_watched_precision = 128.0

// With fewer bits than this for each number, only a steep drop could stand out from chance.
const least_room = 3.0

// A quick test of whether any small combination could cancel, or nearly.
pub fn may_help(seen: Searched) -> Bool {
  expected = forecast.of_values(seen.values)
  (expected.precision < least_watched_precision and expected.norm >= least_room)
    or not seen.drops_evenly()
}

// A relation that's only known up to multiples of the combinations that nearly cancel.
pub data Lead {
  // Its likely forms that fit the searched digits, with the simplest first.
  forms: List<Proposal>,
  // Whether it has a number that's in none of those combinations. If not, it may just be two of
  // them that happen to cancel each other.
  stands_apart: Bool,
}

// What one coarse search has found.
type Haul {
  rows: List<Row>,
  // Combinations of those that only nearly cancel.
  near: List<Row>,
  dropped_from: F64,
}

// There are none unless a small combination nearly cancels.
pub fn leads(seen: Searched, known: [Row]) -> List<Lead> {
  // The first search keeps the most digits. The second also puts aside whatever is below a
  // relation's uncertainty, and the third all that could spoil a search.
  expected = forecast.of_values(seen.values)
  blurs = [expected.norm / 5.0, expected.norm, expected.precision / 2.0]
  hauls = parallel.map(blurs.filter_map(bits => bits.to_int(0, 1 << 40)), blur => {
    found = seen.search_coarsely(blur + 2, known)
    near = precise_first(found.rows, seen).filter(row => not fits(row, seen))
    Haul { rows: shortened(found.rows), near, dropped_from: found.dropped_from }
  })

  gaps = hauls.flat_map(haul => haul.near.filter(row => evidence.is_gap(row, seen.values)))
  if gaps.is_empty() { return [] }
  hauls.flat_map(haul => {
    haul.rows.sorted_by(row => length_of(row)).filter_map(row => {
      forms = forms_of(row, haul, gaps, seen)
      Lead { stands_apart: has_own_number((try forms.first()).coefficients, gaps), forms }
    })
  })
}

fn has_own_number(row: [Integer], others: [Row]) -> Bool {
  any i, each in row {
    not each.is_zero() and others.all(other => other[i].is_zero())
  }
}

pub fn fits(row: [Integer], seen: Searched) -> Bool { sum_of(row, seen.values).may_be_zero() }

fn shortened(rows: [Row]) -> List<Row> {
  first = rows.first() else return []
  var span = Span(copy rows, first.size)
  lattice.shorten(edit span, 0, rows.size)
  span.rows
}

// The least precise numbers weigh this many bits more than an exact one. More would only be slower.
const weight_bits = 32

// Returns rows that make up the same combinations, and do without the short numbers where they can.
// One that nearly cancels could otherwise hide in the difference of two relations.
fn precise_first(rows: [Row], seen: Searched) -> List<Row> {
  radii = seen.values.map(value => value.radius.bit_length())
  widest = max(radii.max() else 0, 1)
  weights = radii.map(bits => Integer.from_int(1).shl(bits * weight_bits / widest))
  weighted = rows.map(row => List.filled_by(row.size, i => row[i].mul(weights[i])))
  shortened(weighted).map(row => List.filled_by(row.size, i => exact_quotient(row[i], weights[i])))
}

fn forms_of(row: [Integer], haul: Haul, gaps: [Row], seen: Searched) -> List<Proposal> {
  // Each has the sum whose multiple the digits have measured, if there's one.
  var options: List<(Row, Integer?)> = [(copy row, none)]
  for other in haul.near {
    // It may do without one of the combination's numbers, such as either of a pair.
    for i in involved_in(other) {
      if not row[i].is_zero() { options.push((without_number(row, i, other), none)) }
    }

    // Or the digits may be enough to measure the multiple.
    unit = sum_of(other, seen.values).center
    multiple = nearest_quotient(sum_of(row, seen.values).center, unit)
    options.push((minus_multiple(row, multiple, other), unit))
  }

  options.sort_by(((form, _)) => length_of(form))
  options.filter_map(((form, measured_in)) => {
    if is_all_zero(form) or not fits(form, seen) { return none }
    Proposal.beside_gaps(form, gaps, haul.dropped_from, measured_in, seen.values)
  })
}
