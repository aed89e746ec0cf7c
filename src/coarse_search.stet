// Searches numbers as if they were all short, so that a small combination of long ones which nearly
// cancels counts as a relation, and is put aside like one.
part of pslq

import ./forecast
import ./lattice
import ./span { Span, minus_multiple }

pub data Cancelled {
  rows: List<List<Integer>>,
  // The log2 of the smallest sum that the search dropped from, to reach any of them.
  dropped_from: F64,
}

// Returns independent combinations that cancel, if each number has 2^blur times the uncertainty of
// the least precise. The known ones, which have to be independent, aren't searched for again.
pub fn search_coarsely(precise: [Interval], blur: Size, known: [List<Integer>]) -> Cancelled {
  require precise.size >= 2, precise.all(value => value.places == precise[0].places)

  widest = precise.max_by(value => value.radius_log2()) else panic("there are two values")
  values = precise.map(value => Interval { ..value, radius: widest.radius.shl(blur) })
  usual_bits = forecast.of_values(precise).norm

  var found = basis_starting_with(known, values.size), dropped_from = F64.infinity()
  var basis = found.split_off(known.size)
  loop {
    // The other rows can have huge multiples of those found, whose uncertainty would swamp them.
    if not found.is_empty()
        and basis.any(row => row.any(each => interval.log2(each.magnitude) > usual_bits)) {
      var span = Span(found + basis, values.size)
      lattice.shorten(edit span, found.size, values.size)
      basis = copy span.rows[found.size..]
    }

    found.extend(basis.filter(row => sum_of(row, values).may_be_zero()))
    basis.retain(row => not sum_of(row, values).may_be_zero())
    if basis.size < 2 { break }

    // Beside a combination that's small but doesn't cancel, a relation has no drop. So a
    // coincidence is told by its length.
    sums = basis.map(row => sum_of(row, values))
    bits = search_among(edit basis, sums)
    spare_bits = F64(sums.size) * (forecast.of_values(sums).norm - bits - 1.0)
    if spare_bits * digits_per_bit < least_onward_drop { break }
    found.push(basis.pop() else panic("there are two rows"))
    for sum in basis.map(row => sum_of(row, values)) {
      if not sum.may_be_zero() {
        dropped_from = min(dropped_from, interval.log2(sum.center.magnitude))
      }
    }
  }

  Cancelled { rows: found, dropped_from }
}

// Returns combinations that make up every other. The first few make up the known ones.
fn basis_starting_with(known: [List<Integer>], count: Size) -> List<List<Integer>> {
  // Each known combination is kept as its weights for the rows of the basis.
  var basis = identity(count), weights = copy known
  for k in 0..known.size {
    // This is Euclid's algorithm, until the kth has only one weight from k on.
    loop {
      rest = List.filled_by(count - k, i => k + i).filter(i => not weights[k][i].is_zero())
      least =
        rest.min_by(i => interval.log2(weights[k][i].magnitude)) else panic("they're independent")
      for i in rest {
        if i == least { continue }
        multiple = lattice.nearest_quotient(weights[k][i], weights[k][least])
        basis[least] = minus_multiple(basis[least], multiple.neg(), basis[i])
        for edit row in weights { row[i] = row[i].sub(multiple.mul(row[least])) }
      }

      basis.swap(k, least)
      for edit row in weights { row.swap(k, least) }
      if rest.size == 1 { break }
    }
  }

  basis
}
