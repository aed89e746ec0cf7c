// The planning of batches as it was before it was tuned, for plain_pslq.
import math

// A float holds every whole number up to twice this.
const largest_weight = F64(1 << 52)

// A batch ends when the rounding error may be within 2^-8 of the smallest diagonal entry.
const trusted_fraction = 1.0 / F64(1 << 45)

// Neighboring rows are swapped if that shrinks the square of the upper one's diagonal to this.
const worthwhile_gain = 0.99

type Row {
  h: List<F64>,
  // This row of H, and this combination, in terms of those that the batch began with.
  h_weights: Weights,
  combination_weights: Weights,
}

// Whole numbers, none of which is larger than `bound`.
type Weights { values: List<F64>, bound: F64 }

pub type Batch {
  rows: List<Row>,
  // Each starting combination's uncertainty, as a fraction of the last one's value.
  noise: List<F64>,
  // The magnitudes of H's diagonal, as of the latest sweep.
  diagonal: List<F64>,
  // The largest of those before the latest swap.
  pub readonly largest_diagonal: F64 = 0.0,
}

pub fn Batch.new(n: Size) -> Batch {
  require n >= 2

  weights = Weights { values: List.filled(n, 0.0), bound: 1.0 }
  row = Row { h: List.filled(n - 1, 0.0), h_weights: weights, combination_weights: weights }
  Batch { rows: List.filled(n, row), noise: List.filled(n, 0.0), diagonal: List.filled(n - 1, 0.0) }
}

// Every row has to be loaded before each run. H needn't be trapezoidal.
pub fn Batch.load_row(edit self, index: Int, noise: F64, entry: fn(Int) -> F64) {
  edit row = @rows[index]
  for column in 0..row.h.size { row.h[column] = entry(column) }
  row.h_weights.set_unit(index)
  row.combination_weights.set_unit(index)
  @noise[index] = noise
}

// Returns whether it made any swap. If not, there's nothing to apply.
pub simd fn Batch.run(edit self) -> Bool {
  var largest_entry = 0.0
  for row in @rows { largest_entry = max(largest_entry, largest_magnitude(row.h)) }
  @make_trapezoidal()

  last = @rows.size - 1
  var has_swapped = false, last_value = 1.0
  while @is_trusted(largest_entry) and @reduce() and @is_trusted(largest_entry) {
    @largest_diagonal = largest_magnitude(@diagonal)
    has_swapped = true

    // Only the last swap uses up digits. Putting it off until no other helps finds a relation with
    // fewer of them, and by then it's also the swap that PSLQ's rule picks.
    if @swap_inner_rows() { continue }

    // The last combination's value is in proportion to the product of the diagonal.
    @rows.swap(last - 1, last)
    last_value *= @rows[last - 1].h[last - 1].abs() / @diagonal[last - 1]
    if @may_cancel(last_value) { break }
  }

  has_swapped
}

pub fn Batch.write_h_weights(self, edit matrix: [Int]) {
  for i, row in @rows { row.h_weights.write(edit matrix[i * @rows.size..]) }
}

pub fn Batch.write_combination_weights(self, edit matrix: [Int]) {
  for i, row in @rows { row.combination_weights.write(edit matrix[i * @rows.size..]) }
}

// Clears the entries to the right of the diagonal, with a Householder reflection for each row.
inline fn Batch.make_trapezoidal(edit self) {
  for j in 0..@diagonal.size - 1 {
    if largest_magnitude(@rows[j].h[j + 1..]) == 0.0 { continue }
    length = math.dot(@rows[j].h[j..], @rows[j].h[j..]).sqrt().copysign(@rows[j].h[j])
    @rows[j].h[j] += length
    scale = -1.0 / (length * @rows[j].h[j])
    for i in j + 1..@rows.size {
      @rows.edit_two(i, j, (row, mirror) => {
        add_multiple(edit row.h[j..], mirror.h[j..], scale * math.dot(row.h[j..], mirror.h[j..]))
      })
    }

    @rows[j].h[j..].fill(0.0)
    @rows[j].h[j] = -length
  }
}

// Measures the diagonal, and says whether it stands clear of the rounding error, which the weights
// have magnified. A NaN, from entries too small for a float, isn't trusted either.
inline fn Batch.is_trusted(edit self, largest_entry: F64) -> Bool {
  for j in 0..@diagonal.size { @diagonal[j] = @rows[j].h[j].abs() }
  for i in 0..@rows.size {
    entry = @diagonal[min(i, @diagonal.size - 1)]
    edit weights = @rows[i].h_weights
    if entry > weights.bound * largest_entry * trusted_fraction { continue }
    weights.tighten()
    if not (entry > weights.bound * largest_entry * trusted_fraction) { return false }
  }

  true
}

// Hermite reduction. Returns false if it had to stop because a weight would no longer be exact.
inline fn Batch.reduce(edit self) -> Bool {
  for i in 1..@rows.size {
    for j in reverse 0..i {
      if @rows[i].h[j].abs() <= 0.501 * @diagonal[j] { continue }
      if not @rows.edit_two(i, j, (lower, upper) => reduce_entry(edit lower, edit upper, j)) {
        return false
      }
    }
  }

  true
}

inline fn reduce_entry(edit lower: Row, edit upper: Row, column: Int) -> Bool {
  factor = (lower.h[column] / upper.h[column]).round_half_even()
  if not has_room(edit lower.h_weights, edit upper.h_weights, factor) { return false }
  if not has_room(edit upper.combination_weights, edit lower.combination_weights, factor) {
    return false
  }

  add_multiple(edit lower.h[..column + 1], upper.h[..column + 1], -factor)
  lower.h_weights.add(upper.h_weights, -factor)
  upper.combination_weights.add(lower.combination_weights, factor)
  true
}

// Swaps many pairs in one sweep, as multipair PSLQ does, so that they share one reduction. Each
// swap shrinks the upper diagonal entry, so they can't go round in a cycle. Returns whether there
// were any.
inline fn Batch.swap_inner_rows(edit self) -> Bool {
  var has_swapped = false, j = 0
  while j + 1 < @diagonal.size {
    (a, b) = (@rows[j + 1].h[j], @rows[j + 1].h[j + 1])
    if a * a + b * b < worthwhile_gain * @diagonal[j] * @diagonal[j] {
      @rows.swap(j, j + 1)
      length = (a * a + b * b).sqrt()
      (cos, sin) = (a / length, b / length)
      for edit row in @rows[j..] {
        (left, right) = (row.h[j], row.h[j + 1])
        row.h[j] = cos * left + sin * right
        row.h[j + 1] = cos * right - sin * left
      }

      @rows[j].h[j + 1] = 0.0
      has_swapped = true
      j += 1
    }

    j += 1
  }

  has_swapped
}

// Says whether the last combination may be down to its uncertainty, given the fraction of its
// value that's left. Going on from there could reduce a true relation away.
inline fn Batch.may_cancel(self, last_value: F64) -> Bool {
  var noise = 0.0
  for k, weight in @rows[@rows.size - 1].combination_weights.values {
    if weight != 0.0 { noise += weight.abs() * @noise[k] }
  }

  last_value <= 2.0 * noise
}

fn Weights.set_unit(edit self, index: Int) {
  @values.fill(0.0)
  @values[index] = 1.0
  @bound = 1.0
}

inline fn Weights.add(edit self, other: Weights, factor: F64) {
  add_multiple(edit @values, other.values, factor)
  @bound += factor.abs() * other.bound
}

inline fn Weights.tighten(edit self) { @bound = largest_magnitude(@values) }

fn Weights.write(self, edit out: [Int]) {
  for k, value in @values {
    out[k] = value.to_int() else panic("a weight has at most 53 bits")
  }
}

// Says whether adding a multiple of `source` would keep `target` exact.
inline fn has_room(edit target: Weights, edit source: Weights, factor: F64) -> Bool {
  if target.bound + factor.abs() * source.bound <= largest_weight { return true }
  target.tighten()
  source.tighten()
  target.bound + factor.abs() * source.bound <= largest_weight
}

inline fn add_multiple(edit target: [F64], source: [F64], factor: F64) {
  require target.size == source.size

  for k in 0..target.size { target[k] += factor * source[k] }
}

inline fn largest_magnitude(values: [F64]) -> F64 {
  var largest = 0.0
  for value in values {
    if value.abs() > largest { largest = value.abs() }
  }

  largest
}
