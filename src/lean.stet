// PSLQ with only the combinations and their values y in word arrays. H stays in floats throughout,
// and its last row, the only one whose error matters, is worked out again from y before each batch.
//
// This is about a hundred times as fast as the pslq module, but it swaps in another order. So it
// can only stand in for that where a single relation stands out, which any order would find.
import big { Integer, Nat }
import ./column { Column, Ledger }
import ./forecast
import ./interval { Interval, log2 }
import ./lanes { Block, Matrix }
import ./pslq { Candidate }
import ./triangle { Triangle }

// A batch shrinks the last value by up to this much.
const batch_shrink = 1.0 / F64(1 << 24)

type Search {
  h: Triangle,
  y: Column,
  // Each input's coefficient in every combination.
  coefficients: Ledger,
  // The rest is working space.
  floats: List<Block>,
  transposed: Matrix,
}

// Returns a combination that cancels within the uncertainty, if the search falls to one by more
// than a batch can. Its reach isn't measured. All the values have the same number of places.
pub fn search(values: [Interval]) -> Candidate? {
  require values.size >= 2

  expected = forecast.of_values(values)
  longest = try expected.longest_candidate().to_int(0, 1 << 40)
  order = pslq.by_magnitude(values)
  var state = Search.new(order.map(i => values[i].center), longest)
  largest = log2(values[order[values.size - 1]].center.magnitude)
  if not state.run(largest - expected.precision + expected.norm) { return none }

  (row, last) = (values.size - 2, values.size - 1)
  coefficients = state.coefficients.columns.map(each => each.to_integer(row))
  var noise = Nat.zero(), common = Nat.zero()
  for k, each in coefficients {
    noise = noise.add(each.magnitude.mul(values[order[k]].radius))
    common = common.gcd(each.magnitude)
  }

  if state.y.to_integer(row).magnitude.compare(noise) > 0 or common.to_u64() != 1 { return none }
  Candidate(coefficients, order, 0.0, log2(state.y.to_integer(last).magnitude) - log2(noise))
}

// The values are in order of magnitude, and no coefficient is expected to have more bits than this.
fn Search.new(x: [Integer], coefficient_bits: Size) -> Search {
  n = x.size
  value_bits = x[n - 1].magnitude.bit_length()
  var y = Column(n, value_bits + 2 * column.word_bits)
  for i, value in x { y.set(i, column.words_of(value)) }
  var floats = List.filled(lanes.blocks_for(n), lanes.zeros)
  _ = y.write_floats(edit floats)

  var h = Triangle(n, :combinations), later_squares = lanes.at(floats, n - 1).powi(2)
  for j in reverse 0..n - 1 {
    value = lanes.at(floats, j)
    for i in j + 1..n {
      h.ratios.at(i, j) = -value * lanes.at(floats, i) / later_squares
    }

    h.squares[j] = later_squares / (later_squares + value * value)
    later_squares += value * value
  }

  h.squares[n - 1] = 0.0
  coefficients = List.filled_by(n, i => {
    var each = Column(n, coefficient_bits + 2 * column.word_bits)
    each.set(i, [1.0])
    each
  })

  Search { h, y, coefficients: Ledger(coefficients, n), floats, transposed: Matrix(n) }
}

// Returns true if the next swap would fall too far for floats to follow, as it does to a relation.
// Gives up if the last value is down to 2^floor first.
simd fn Search.run(edit self, floor: F64) -> Bool {
  claim never allocates

  last = @h.size - 1
  loop {
    unit = @y.write_floats(edit @floats)
    if not (lanes.at(@floats, last).abs().log2() + F64(unit) > floor) { return false }
    @refresh_last_row()
    has_fallen = @plan_batch()

    @transposed.transpose_from(@h.weights)
    if not @y.multiply(@transposed) or not @coefficients.multiply(@transposed) { return false }
    if not has_fallen { return @coefficients.settle() }
  }
}

// H's columns are orthogonal to y.
inline fn Search.refresh_last_row(edit self) {
  last = @h.size - 1
  scale = -1.0 / lanes.at(@floats, last)
  for b in 0..@floats.size {
    var sum = lanes.zeros
    for i in 8 * b..last {
      sum = lanes.add_multiple(sum, lanes.at(@floats, i) * scale, @h.ratios.row(i)[b])
    }

    @h.ratios.row(last)[b] = sum
  }

  @h.ratios.at(last, last) = 1.0

  // Only the diagonal's ratios matter, and this keeps it within a float's range.
  first = @h.squares[0]
  for edit square in @h.squares { square /= first }
}

// Iterates in floats. Returns whether it made the last swap, which is the one that shrinks y.
inline fn Search.plan_batch(edit self) -> Bool {
  last = @h.size - 1
  @h.reset_weights()
  var shrink = 1.0
  loop {
    ratio = @h.ratios.at(last, last - 1)
    rest = ratio - lanes.nearest(ratio)
    if not (shrink * rest.abs() >= batch_shrink) { break }
    shrink *= rest.abs()
    @h.swap(last - 1)
    _ = @h.sweep(last, :quick)
  }

  while shrink < 1.0 and @h.sweep(last, :quick) {}
  @h.reduce()
  shrink < 1.0
}
