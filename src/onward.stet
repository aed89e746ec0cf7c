// Searches on past a relation. The combinations that a search ends with can make up any other, so
// the values of those that don't cancel are the numbers for another search.
part of pslq

import ./positions { positions_where }
import ./row { sum_of }

// A candidate that dropped fewer digits than this is taken for a coincidence.
const least_onward_drop = 3.0

// Returns independent candidates, until a search ends in coincidences alone. No number is left out
// along the way, so the later relations don't need larger coefficients.
pub fn search_onward(values: [Interval]) -> List<Candidate> {
  require values.all(value => value.places == values[0].places)

  var found = List<Candidate>(), sums = copy values
  var basis = identity(values.size)
  while basis.size >= 2 {
    _ = search_among(edit basis, sums)
    sums = basis.map(coefficients => sum_of(coefficients, values))

    // Every combination that cancels has to go. Among numbers of very different sizes, a long one
    // can cancel by chance, and would end the next search at once.
    cancelled = cancelling(basis, sums)
    found.extend(cancelled)
    if cancelled.all(candidate => candidate.drop < least_onward_drop) { break }
    basis = positions_where(sums, sum => not sum.may_be_zero()).map(i => basis[i])
    sums.retain(sum => not sum.may_be_zero())
  }

  found
}

fn identity(count: Size) -> List<List<Integer>> {
  List.filled_by(count, i => List.filled_by(count, k => Integer.from_int(Int(k == i))))
}

// Searches the combinations' sums, and replaces them with those that the search ends with. Returns
// the bits of the largest weight in the last, which is the one that has cancelled.
fn search_among(edit basis: List<List<Integer>>, sums: [Interval]) -> F64 {
  order = by_magnitude(sums)
  var state = Search.new(order.map(i => sums[i]))
  state.run()

  sorted = order.map(i => basis[i])
  basis = state.combinations.map(row => combined(row[..sorted.size], sorted))
  state.combinations[sorted.size - 1][..sorted.size].map(each => each.log2()).max()
    else panic("there are at least two sums")
}

// Returns the combinations that cancel. Each one's drop is from the smallest sum that doesn't.
fn cancelling(basis: [List<Integer>], sums: [Interval]) -> List<Candidate> {
  smallest =
    sums.filter(sum => not sum.may_be_zero()).map(sum => interval.log2(sum.center.magnitude)).min()
  var found = List<Candidate>()
  for i, sum in sums {
    if not sum.may_be_zero() { continue }
    drop = smallest.map(bits => max(bits - sum.radius_log2(), 0.0)) else 0.0
    found.push(Candidate { coefficients: basis[i], drop: drop * digits_per_bit })
  }

  found
}

fn combined(weights: [Number], rows: [List<Integer>]) -> List<Integer> {
  var sum = List.filled(rows[0].size, Integer.from_int(0))
  for k, row in rows {
    weight = weights[k].to_integer()
    if weight.is_zero() { continue }
    for i, each in row { sum[i] = sum[i].add(weight.mul(each)) }
  }

  sum
}
