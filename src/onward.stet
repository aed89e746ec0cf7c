// Searches on past a relation. The other combinations that the search ends with can make up any
// relation, apart from multiples of that one. So their values are the numbers for another search.
part of pslq

import big { Nat }

// A candidate that fell fewer digits than this is taken for the coincidence that ends the search.
const least_onward_drop = 3.0

// Returns independent candidates, and last of all a coincidence if any digits are left for one. No
// number is left out along the way, so the later relations don't need larger coefficients.
pub fn search_onward(values: [Interval]) -> List<Candidate> {
  require values.all(value => value.places == values[0].places)

  var found = List<Candidate>()
  var basis = List.filled_by(values.size, i => {
    List.filled_by(values.size, k => Integer.from_int(Int(k == i)))
  })

  while basis.size >= 2 {
    sums = basis.map(coefficients => sum_of(coefficients, values))
    if sums.all(sum => sum.may_be_zero()) { break }
    order = by_magnitude(sums)
    var state = Search.new(order.map(i => sums[i]))
    state.run()

    sorted = order.map(i => basis[i])
    basis = state.combinations.map(row => combined(row[..sorted.size], sorted))
    coefficients = basis.pop() else panic("there are two combinations")
    candidate = Candidate { ..state.candidate(order), coefficients }
    found.push(candidate)
    if candidate.drop < least_onward_drop { break }
  }

  found
}

fn sum_of(coefficients: [Integer], values: [Interval]) -> Interval {
  var center = Integer.from_int(0), radius = Nat.zero()
  for i, value in values {
    center = center.add(coefficients[i].mul(value.center))
    radius = radius.add(coefficients[i].magnitude.mul(value.radius))
  }

  Interval { center, radius, places: values[0].places }
}

fn combined(weights: [Number], rows: [List<Integer>]) -> List<Integer> {
  var sum = List.filled(rows[0].size, Integer.from_int(0))
  for k, row in rows {
    weight = weights[k].to_integer()
    if weight.is_zero() { continue }
    for i, each in row { sum[i] = sum[i].add(weight.mul(each)) }
  }

  sum
}
