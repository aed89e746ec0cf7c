// Searches numbers as if they were all short, so that a small combination of long ones which nearly
// cancels counts as a relation, and is put aside like one.
part of pslq

import ./forecast
import ./lattice
import ./span { Span }

pub data Cancelled {
  rows: List<List<Integer>>,
  // The log2 of the smallest sum that the search fell from, to reach any of them.
  fell_from: F64,
}

// Returns independent combinations that cancel, if each number has 2^blur times the uncertainty of
// the least precise.
pub fn search_coarsely(precise: [Interval], blur: Size) -> Cancelled {
  require precise.size >= 2, precise.all(value => value.places == precise[0].places)

  widest = precise.max_by(value => value.radius_log2()) else panic("there are two values")
  values = precise.map(value => Interval { ..value, radius: widest.radius.shl(blur) })
  usual_bits = forecast.of_values(precise).norm

  var found = List<List<Integer>>(), basis = identity(values.size), fell_from = F64.infinity()
  loop {
    found.extend(basis.filter(row => sum_of(row, values).may_be_zero()))
    basis.retain(row => not sum_of(row, values).may_be_zero())
    if basis.size < 2 { break }

    // Beside a combination that's small but doesn't cancel, a relation has no drop. So a
    // coincidence is told by its length.
    sums = basis.map(row => sum_of(row, values))
    bits = search_among(edit basis, sums)
    spare_bits = F64(sums.size) * (forecast.of_values(sums).norm - bits - 1.0)
    if spare_bits * digits_per_bit < least_onward_drop { break }
    found.push(basis.pop() else panic("there are two rows"))
    for sum in basis.map(row => sum_of(row, values)) {
      if not sum.may_be_zero() {
        fell_from = min(fell_from, interval.log2(sum.center.magnitude))
      }
    }

    // The other rows can then have huge multiples of it too, whose uncertainty would swamp them.
    if basis.any(row => row.any(each => interval.log2(each.magnitude) > usual_bits)) {
      var span = Span(found + basis, values.size)
      lattice.shorten(edit span, found.size, values.size)
      basis = copy span.rows[found.size..]
    }
  }

  Cancelled { rows: found, fell_from }
}
