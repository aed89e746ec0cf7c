// PSLQ with only the combinations and their values y in word arrays. H stays in floats throughout,
// and its last row, the only one whose error matters, is worked out again from y before each batch.
//
// This is about a hundred times as fast as the pslq module, but it swaps in another order. So it
// can only stand in for that where a single relation stands out, which any order would find.
import big { Integer, Nat }
import ./column { Column, Ledger }
import ./forecast
import ./interval { Interval, log2 }
import ./lanes { Block, Matrix }
import ./pslq { Candidate }
import ./triangle { Triangle }

// A batch shrinks the last value by up to this much.
const batch_shrink = 1.0 / F64(1 << 24)

// The most that the largest number's bits exceed the next one's, without special treatment.
const lopsided_bits = 12

type Search {
  h: Triangle,
  y: Column,
  // Each input's coefficient in every combination.
  coefficients: Ledger,
  // The rest is working space.
  floats: List<Block>,
  transposed: Matrix,
}

// Returns a combination that cancels within the uncertainty, if the search drops to one by more
// than a batch can. All the values have the same number of places.
pub fn search(values: [Interval]) -> Candidate? {
  require values.size >= 2

  order = pslq.by_magnitude(values)
  (state, :drop) = (try searched(values, order)) else return none

  (row, last) = (values.size - 2, values.size - 1)
  coefficients = state.coefficients.columns.map(each => each.to_integer(row))
  var noise = Nat.zero(), common = Nat.zero()
  for k, each in coefficients {
    noise = noise.add(each.magnitude.mul(values[order[k]].radius))
    common = common.gcd(each.magnitude)
  }

  if state.y.to_integer(row).magnitude.compare(noise) > 0 or common.to_u64() != 1 { return none }
  Candidate(coefficients, order, log2(state.y.to_integer(last).magnitude) - log2(noise))
}

// Says whether the search uses up the digits with no long drop. If so, no small combination cancels
// or nearly does.
pub fn drops_evenly(values: [Interval]) -> Bool {
  require values.size >= 2

  searched(values, pslq.by_magnitude(values)) is some((_, :floor))
}

type Stop = drop | floor | overflow

fn searched(values: [Interval], order: [Int]) -> (Search, Stop)? {
  expected = forecast.of_values(values)
  longest = try expected.longest_candidate().to_int(0, 1 << 40)
  var state = Search.new(order.map(i => values[i].center), longest)
  largest = log2(values[order[values.size - 1]].center.magnitude)
  stop = state.run(largest - expected.precision + expected.norm)
  (state, stop)
}

// The values are in order of magnitude, and no coefficient is expected to have more bits than this.
fn Search.new(x: [Integer], coefficient_bits: Size) -> Search {
  n = x.size
  lead = x[n - 1].magnitude.bit_length() - x[n - 2].magnitude.bit_length()

  // A number far above the rest would make the first swap drop too far. So its combination starts
  // with the rest taken away from it, and goes first, as the longest.
  is_lopsided = lead > lopsided_bits
  shares = if is_lopsided { shares_of_last(x) } else { [] }
  var values = copy x
  for k, share in shares { values[n - 1] = values[n - 1].add(share.mul(x[k])) }
  if is_lopsided { values.rotate_right(1) }

  var y = Column(n, x[n - 1].magnitude.bit_length() + 2 * column.word_bits)
  for i, value in values { y.set(i, column.words_of(value)) }
  var floats = List.filled(lanes.blocks_for(n), lanes.zeros)
  _ = y.write_floats(edit floats)
  var h = Triangle.orthogonal_to(floats, n)
  if is_lopsided { h.squares[0] = F64(1).ldexp(-2 * lead) }

  coefficients = List.filled_by(n, k => {
    var each = Column(n, max(coefficient_bits, lead) + 2 * column.word_bits)
    each.set((k + Int(is_lopsided)) % n, [1.0])
    if shares.get(k) is some(share) { each.set(0, column.words_of(share)) }
    each
  })

  Search { h, y, coefficients: Ledger(coefficients, n), floats, transposed: Matrix(n) }
}

// Returns the shortest multiples of the other numbers that nearly cancel the last.
fn shares_of_last(x: [Integer]) -> List<Integer> {
  others = x[..x.size - 1]
  var squares = Integer.from_int(0)
  for each in others { squares = squares.add(each.mul(each)) }
  others.map(each => {
    each.mul(x[others.size]).neg().div_rounded(squares, :half_even) else Integer.from_int(0)
  })
}

// Stops if the next swap would drop too far for floats to follow, as it does to a relation.
// Gives up if the last value is down to 2^floor first.
simd fn Search.run(edit self, floor: F64) -> Stop {
  claim never allocates

  last = @h.size - 1
  loop {
    unit = @y.write_floats(edit @floats)
    if not (lanes.at(@floats, last).abs().log2() + F64(unit) > floor) { return :floor }
    @h.refresh_last_row(@floats)
    has_dropped = @plan_batch()

    @transposed.transpose_from(@h.weights)
    if not @y.multiply(@transposed) or not @coefficients.multiply(@transposed) { return :overflow }
    if not has_dropped {
      return if @coefficients.settle() { :drop } else { :overflow }
    }
  }
}

// Iterates in floats. Returns whether it made the last swap, which is the one that shrinks y.
inline fn Search.plan_batch(edit self) -> Bool {
  last = @h.size - 1
  @h.reset_weights()
  var shrink = 1.0
  loop {
    rest = @h.last_rest()
    if not (shrink * rest >= batch_shrink) { break }
    shrink *= rest
    @h.swap(last - 1)
    _ = @h.sweep(last, :quick)
  }

  while shrink < 1.0 and @h.sweep(last, :quick) {}
  @h.reduce()
  shrink < 1.0
}
