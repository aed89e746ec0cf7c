// Guesses which of several small relations the search will come to first. It swaps in the search's
// order, but rounds differently and reduces far less often, so now and then it's wrong. A guess
// only decides which searches are started ahead of their turn.
import ./interval { Interval }
import ./lanes
import ./positions { positions_where }
import ./pslq
import ./triangle { Triangle }
import ./wide { Wide }

// The values y are worked out again each time that the last has shrunk by this much, and a swap
// that would shrink it more is taken for a relation.
const batch_shrink = 1.0 / F64(1 << 18)

// A brief search doesn't get this far.
const total_shrink = 1.0 / F64(1 << 48)

// Returns the positions of up to `count` numbers, in the order that they may be set aside. All the
// values have the same number of places.
pub fn set_aside(values: [Interval], count: Int) -> List<Int> {
  require values.size >= 2

  var order = pslq.by_magnitude(values), positions = List<Int>()
  unit = values[order[order.size - 1]].center.magnitude.bit_length()
  x = values.map(value => Wide.from_integer(value.center, unit))
  while positions.size < count and order.size > 2 {
    coefficients = first_relation(order.map(i => x[i])) else break
    involved = positions_where(coefficients, each => each != 0.0)
    simplest = involved.min_by(k => (values[order[k]].is_exact(), coefficients[k].abs(), order[k]))
      else break
    positions.push(order.remove(simplest))
  }

  positions
}

// Returns the relation's coefficients. The numbers are in order of magnitude, and below one.
simd fn first_relation(x: [Wide]) -> List<F64>? {
  require x.size >= 2

  last = x.size - 1
  var y = List.filled(lanes.blocks_for(x.size), lanes.zeros), coarse = copy y, fine = copy y
  for i, value in x {
    grid = F64(1 << 32)
    lanes.at(edit y, i) = value.high
    lanes.at(edit coarse, i) = lanes.nearest(value.high * grid) / grid
    lanes.at(edit fine, i) = (value.high - lanes.at(coarse, i)) + value.low
  }

  var h = Triangle.orthogonal_to(y, x.size), shrink = 1.0, first_changed = 0
  h.reset_weights()
  loop {
    while h.sweep_in_order(first_changed) is some(first) { first_changed = first }

    rest = h.last_rest()
    if shrink * rest >= batch_shrink {
      shrink *= rest
      h.swap(last - 1)
      first_changed = last - 1
      continue
    }

    h.reduce()
    if shrink == 1.0 {
      return List.filled_by(x.size, k => h.weights.at(last - 1, k))
    }

    // With small weights, the first sum is exact.
    for i in 0..x.size {
      lanes.at(edit y, i) = lanes.dot(h.weights.row(i), coarse) + lanes.dot(h.weights.row(i), fine)
    }

    if not (lanes.at(y, last).abs() > total_shrink) { return none }
    h.refresh_last_row(y)
    (shrink, first_changed) = (1.0, last)
  }
}
