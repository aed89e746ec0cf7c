// Searches numbers as if they were all short, so that a small combination of long ones which nearly
// cancels counts as a relation, and is put aside like one.
part of pslq

import ./forecast
import ./lattice
import ./span { Span }

// Returns independent combinations that cancel, if each number has 2^blur times the uncertainty of
// the least precise.
pub fn search_coarsely(precise: [Interval], blur: Size) -> List<List<Integer>> {
  require precise.size >= 2, precise.all(value => value.places == precise[0].places)

  widest = precise.max_by(value => value.radius_log2()) else panic("there are two values")
  values = precise.map(value => Interval { ..value, radius: widest.radius.shl(blur) })
  usual_bits = forecast.of_values(precise).norm

  var found = List<List<Integer>>(), basis = identity(values.size)
  loop {
    found.extend(basis.filter(row => sum_of(row, values).may_be_zero()))
    basis.retain(row => not sum_of(row, values).may_be_zero())
    if basis.size < 2 { return found }

    // Beside a combination that's small but doesn't cancel, a relation has no drop. So a
    // coincidence is told by its length.
    sums = basis.map(row => sum_of(row, values))
    bits = search_among(edit basis, sums)
    spare_bits = F64(sums.size) * (forecast.of_values(sums).norm - bits - 1.0)
    if spare_bits * digits_per_bit < least_onward_drop { return found }
    found.push(basis.pop() else panic("there are two rows"))

    // The other rows can then have huge multiples of it too, whose uncertainty would swamp them.
    if basis.any(row => row.any(each => interval.log2(each.magnitude) > usual_bits)) {
      var span = Span(found + basis, values.size)
      lattice.shorten(edit span, found.size, values.size)
      basis = copy span.rows[found.size..]
    }
  }
}
