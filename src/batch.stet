// Runs PSLQ on a copy of H in floats, for as long as they can be trusted, and records the row
// operations as two whole-number matrices. Applying those to the word arrays costs about as much
// as a few full-precision iterations, and stands for hundreds or thousands of them.
//
// Where there are several relations, the rounding of H can decide which comes first. So each entry
// of H is rounded just as in plain_batch.tests, which is the short way to write all this.
import big { Integer }
import math
import ./lanes { Block, Matrix }

// A float holds every whole number up to twice this.
const largest_weight = F64(1 << 52)

// A batch ends when the rounding error may be within 2^-8 of the smallest diagonal entry.
const trusted_fraction = 1.0 / F64(1 << 45)

// Neighboring rows are swapped if that shrinks the square of the upper one's diagonal to this.
const worthwhile_gain = 0.99

// An entry is reduced if it's more than this much of the diagonal one above it.
pub const unreduced = 0.501

// Rounding can leave an entry unreduced after a multiplier this large.
const large_factor = F64(1 << 36)

// Whole numbers. None in a row is larger than that row's bound.
type Weights { matrix: Matrix, bounds: List<Block> }

pub type Batch {
  size: Size,
  h: Matrix,
  // Each row of H, and each combination, in terms of those that the batch began with.
  h_weights: Weights,
  combination_weights: Weights,
  // Each starting combination's uncertainty, as a fraction of the last one's value.
  noise: List<F64>,
  // H's diagonal. The last row has none, and repeats the one before.
  diagonal: List<Block>,
  inverse_diagonal: List<Block>,
  // The rows before this one are reduced, and haven't changed since they were last checked.
  first_changed: Int = 0,
  // The largest magnitude on the diagonal before the latest swap.
  pub readonly largest_diagonal: F64 = 0.0,
  // H as it was loaded, which needn't be trapezoidal.
  loaded: List<List<F64>>,
}

pub fn Batch.new(n: Size) -> Batch {
  require n >= 2

  row = List.filled(lanes.blocks_for(n), lanes.zeros)
  Batch {
    size: n,
    h: Matrix(n),
    h_weights: Weights { matrix: Matrix(n), bounds: row },
    combination_weights: Weights { matrix: Matrix(n), bounds: row },
    noise: List.filled(n, 0.0),
    diagonal: row,
    inverse_diagonal: row,
    loaded: List.filled(n, List.filled(n - 1, 0.0)),
  }
}

// Every row has to be loaded before each run. H needn't be trapezoidal.
pub inline fn Batch.load_row(edit self, index: Int, noise: F64, entry: fn(Int) -> F64) {
  for column, edit value in @loaded[index] { value = entry(column) }
  @noise[index] = noise
}

// Returns whether it made any swap. If not, there's nothing to apply.
pub simd fn Batch.run(edit self) -> Bool {
  claim never allocates

  var largest_entry = 0.0
  for row in @loaded { largest_entry = max(largest_entry, largest_magnitude(row)) }
  @start()

  last = @size - 1
  var has_swapped = false, last_value = 1.0
  loop {
    first = @first_changed
    if not @is_trusted(first, largest_entry) or not @reduce(first) { break }
    if not @is_trusted(first, largest_entry) { break }
    @largest_diagonal = lanes.largest_magnitude(@diagonal)
    has_swapped = true

    // Only the last swap uses up digits. Putting it off until no other helps finds a relation with
    // fewer of them, and by then it's also the swap that PSLQ's rule picks.
    if @swap_inner_rows(max(first - 1, 0)) { continue }

    // The last combination's value is in proportion to the product of the diagonal.
    before = @h.at(last - 1, last - 1).abs()
    @swap_rows(last - 1)
    last_value *= @h.at(last - 1, last - 1).abs() / before
    @set_diagonal(last - 1)
    if @may_cancel(last_value) { break }
  }

  has_swapped
}

pub fn Batch.write_h_weights(self, edit matrix: [Int]) { @h_weights.write(@size, edit matrix) }

pub fn Batch.write_combination_weights(self, edit matrix: [Int]) {
  @combination_weights.write(@size, edit matrix)
}

// Returns a combination's coefficients, in terms of those that the batch began with.
pub fn Batch.combination(self, row: Int) -> List<Integer> {
  List.filled_by(@size, k => Integer.from_int(@combination_weights.whole(row, k)))
}

inline fn Batch.start(edit self) {
  make_trapezoidal(edit @loaded)
  for i, row in @loaded {
    edit blocks = @h.row(i)
    for column, value in row { lanes.at(edit blocks, column) = value }
  }

  for j in 0..@size - 1 { @set_diagonal(j) }
  @h_weights.reset(@size)
  @combination_weights.reset(@size)
  @first_changed = 0
}

// Clears the entries to the right of the diagonal, with a Householder reflection for each row.
inline fn make_trapezoidal(edit rows: [List<F64>]) {
  for j in 0..rows.size - 2 {
    if largest_magnitude(rows[j][j + 1..]) == 0.0 { continue }
    length = math.dot(rows[j][j..], rows[j][j..]).sqrt().copysign(rows[j][j])
    rows[j][j] += length
    scale = -1.0 / (length * rows[j][j])
    for i in j + 1..rows.size {
      rows.edit_two(i, j, (row, mirror) => {
        add_multiple(edit row[j..], mirror[j..], scale * math.dot(row[j..], mirror[j..]))
      })
    }

    rows[j][j..].fill(0.0)
    rows[j][j] = -length
  }
}

inline fn Batch.set_diagonal(edit self, j: Int) {
  entry = @h.at(j, j)
  lanes.at(edit @diagonal, j) = entry
  lanes.at(edit @inverse_diagonal, j) = 1.0 / entry
  if j == @size - 2 { lanes.at(edit @diagonal, j + 1) = entry }
}

// Says whether the diagonal stands clear of the rounding error, which the weights have magnified.
// A NaN, from entries too small for a float, isn't trusted either.
inline fn Batch.is_trusted(edit self, first: Int, largest_entry: F64) -> Bool {
  for i in first..@size {
    entry = lanes.at(@diagonal, i).abs()
    if entry > lanes.at(@h_weights.bounds, i) * largest_entry * trusted_fraction { continue }
    if not (entry > @h_weights.tighten(i) * largest_entry * trusted_fraction) { return false }
  }

  true
}

// Hermite reduction. Returns false if it had to stop because a weight would no longer be exact.
inline fn Batch.reduce(edit self, first: Int) -> Bool {
  @first_changed = @size
  for i in max(first, 1)..@size {
    top = @first_unreduced_block(i) else continue
    _ = @combination_weights.tighten(i)
    for b in reverse 0..=top {
      if not @reduce_block(i, b) and not @reduce_slowly(i, b) { return false }
    }

    _ = @h_weights.tighten(i)
  }

  true
}

// Returns the rightmost block in which row i has an entry to reduce.
inline fn Batch.first_unreduced_block(self, i: Int) -> Int? {
  row = @h.row(i)
  for b in reverse 0..=(i - 1) >> 3 {
    (entries, diagonal) = (row[b], @diagonal[b])
    mask = lanes.prefixes[min(i - 8 * b, 8)]
    if not lanes.all(k => (entries[k] * mask[k]).abs() <= unreduced * diagonal[k].abs()) {
      return b
    }
  }

  none
}

// Reduces eight entries of row i at once. Returns false, with nothing changed, if a multiplier is
// too close to call or a weight might not be exact.
inline fn Batch.reduce_block(edit self, i: Int, b: Int) -> Bool {
  width = @h.width
  above = @h.blocks[8 * b * width..(8 * b + 8) * width]
  mask = lanes.prefixes[min(i - 8 * b, 8)]
  inverse = lanes.make(k => @inverse_diagonal[b][k] * mask[k])
  var entries = @h.blocks[i * width + b], factors = lanes.zeros

  // Each multiplier waits for the one before, so they're guessed without a division or a branch.
  // A guess that leaves clearly under half of the diagonal entry is the only one that could.
  var ratios = lanes.make(k => entries[k] * inverse[k])
  for j in reverse 0..8 {
    upper = above[j * width + b]
    factor = lanes.nearest(ratios[j])
    ratios = lanes.make(k => (upper[k] * inverse[k]).mul_add(-factor, ratios[k]))
    entries = lanes.make(k => entries[k] - factor * upper[k])
    factors[j] = factor
  }

  h_bound = lanes.at(@h_weights.bounds, i)
  combination_bound = lanes.at(@combination_weights.bounds, i)
  h_growth = lanes.make(k => factors[k].abs() * @h_weights.bounds[b][k])
  combination_bounds =
    lanes.make(k => factors[k].abs() * combination_bound + @combination_weights.bounds[b][k])
  is_clear = lanes.all(k => {
    ((entries[k] * inverse[k]).abs() < 0.4989)
      & (factors[k].abs() < large_factor)
      & (h_bound + 8.0 * h_growth[k] <= largest_weight)
      & (combination_bounds[k] <= largest_weight)
  })

  if not is_clear { return false }

  @h.blocks[i * width + b] = entries
  for c in reverse 0..b {
    var left = @h.blocks[i * width + c]
    for j in reverse 0..8 {
      upper = @h.blocks[(8 * b + j) * width + c]
      left = lanes.make(k => left[k] - factors[j] * upper[k])
    }

    @h.blocks[i * width + c] = left
  }

  @h_weights.matrix.subtract_rows(i, b, factors, width)
  lanes.at(edit @h_weights.bounds, i) = h_bound + 8.0 * lanes.largest_lane(h_growth)
  @combination_weights.matrix.add_to_rows(b, factors, i)
  @combination_weights.bounds[b] = combination_bounds
  true
}

// The same, an entry at a time. Returns false if a weight would no longer be exact.
inline fn Batch.reduce_slowly(edit self, i: Int, b: Int) -> Bool {
  for j in reverse 8 * b..min(8 * b + 8, i) {
    (entry, diagonal) = (@h.at(i, j), @h.at(j, j))
    if entry.abs() <= unreduced * diagonal.abs() { continue }
    factor = (entry / diagonal).round_half_even()
    if not @h_weights.has_room(i, j, factor) { return false }
    if not @combination_weights.has_room(j, i, factor) { return false }
    for c in 0..=b {
      (lower, upper) = (@h.row(i)[c], @h.row(j)[c])
      @h.row(i)[c] = lanes.make(k => lower[k] - factor * upper[k])
    }

    @h_weights.add(i, j, -factor)
    @combination_weights.add(j, i, factor)
    if factor.abs() >= large_factor { @first_changed = 0 }
  }

  true
}

// Swaps many pairs in one sweep, as multipair PSLQ does, so that they share one reduction. Each
// swap shrinks the upper diagonal entry, so they can't go round in a cycle. No pair before `first`
// has changed since the last sweep passed it over. Returns whether there were any.
inline fn Batch.swap_inner_rows(edit self, first: Int) -> Bool {
  var has_swapped = false, j = first
  while j + 2 < @size {
    (a, b) = (@h.at(j + 1, j), lanes.at(@diagonal, j + 1))
    upper = lanes.at(@diagonal, j)
    if a * a + b * b < worthwhile_gain * upper * upper {
      @swap_rows(j)
      length = (a * a + b * b).sqrt()
      (cos, sin) = (a / length, b / length)
      for i in j..@size {
        (left, right) = (@h.at(i, j), @h.at(i, j + 1))
        @h.at(i, j) = cos * left + sin * right
        @h.at(i, j + 1) = cos * right - sin * left
      }

      @h.at(j, j + 1) = 0.0
      @set_diagonal(j)
      @set_diagonal(j + 1)
      has_swapped = true
      j += 1
    }

    j += 1
  }

  has_swapped
}

inline fn Batch.swap_rows(edit self, j: Int) {
  @h.swap_rows(j, ((j + 1) >> 3) + 1)
  @h_weights.swap_rows(j)
  @combination_weights.swap_rows(j)
  @first_changed = min(@first_changed, j)
}

// Says whether the last combination may be down to its uncertainty, given the fraction of its
// value that's left. Going on from there could reduce a true relation away.
inline fn Batch.may_cancel(self, last_value: F64) -> Bool {
  var noise = 0.0
  for k, each in @noise {
    weight = @combination_weights.matrix.at(@size - 1, k)
    if weight != 0.0 { noise += weight.abs() * each }
  }

  last_value <= 2.0 * noise
}

inline fn Weights.reset(edit self, size: Size) {
  @matrix.set_identity(size)
  @bounds.fill([1.0; 8])
}

inline fn Weights.swap_rows(edit self, j: Int) {
  @matrix.swap_rows(j, @matrix.width)
  upper = lanes.at(@bounds, j)
  lanes.at(edit @bounds, j) = lanes.at(@bounds, j + 1)
  lanes.at(edit @bounds, j + 1) = upper
}

inline fn Weights.add(edit self, target: Int, source: Int, factor: F64) {
  @matrix.add_row(target, factor, source, @matrix.width)
  lanes.at(edit @bounds, target) += factor.abs() * lanes.at(@bounds, source)
}

// Returns the row's bound, which is now exact.
inline fn Weights.tighten(edit self, row: Int) -> F64 {
  bound = lanes.largest_magnitude(@matrix.row(row))
  lanes.at(edit @bounds, row) = bound
  bound
}

// Says whether adding a multiple of row `source` would keep row `target` exact.
inline fn Weights.has_room(edit self, target: Int, source: Int, factor: F64) -> Bool {
  lanes.at(@bounds, target) + factor.abs() * lanes.at(@bounds, source) <= largest_weight
    or @tighten(target) + factor.abs() * @tighten(source) <= largest_weight
}

fn Weights.whole(self, row: Int, column: Int) -> Int {
  @matrix.at(row, column).to_int() else panic("a weight has at most 53 bits")
}

fn Weights.write(self, size: Size, edit out: [Int]) {
  for i in 0..size {
    for k in 0..size { out[i * size + k] = @whole(i, k) }
  }
}

inline fn add_multiple(edit target: [F64], source: [F64], factor: F64) {
  require target.size == source.size

  for k in 0..target.size { target[k] += factor * source[k] }
}

inline fn largest_magnitude(values: [F64]) -> F64 {
  var largest = 0.0
  for value in values {
    if value.abs() > largest { largest = value.abs() }
  }

  largest
}
