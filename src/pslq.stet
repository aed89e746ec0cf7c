// The PSLQ algorithm of Ferguson and Bailey, in multiword fixed point. Nothing here is trusted: it
// only proposes coefficients, which the confirm module checks.
//
// It keeps n whole-number combinations of the n inputs, and their values y. The matrix H is
// n by n - 1 and lower trapezoidal, and its columns are orthogonal to y. Swapping and reducing H's
// rows shrinks its diagonal, and the matching changes to the combinations shrink y, until one
// value is lost in the inputs' uncertainty.
//
// Most iterations are planned in floats, and applied to the word arrays a batch at a time. Where
// floats can't tell what to do, an iteration runs at full precision.
part coarse_search, opening, onward

import big { Integer }
import ./batch { Batch }
import ./interval { Interval, digits_per_bit, power_of_ten }
import ./multiword { Number, word_bits }
import ./positions { all_positions }

// H has this many bits more than the inputs need, to absorb the rounding of every step.
const guard_bits = 128

// PSLQ swaps the row j for which gamma^j * |H[j][j]| is largest. Gamma has to exceed sqrt(4/3).
const log2_gamma = F64(1.16).log2()

pub data Candidate {
  // These cancel within the inputs' uncertainty. If there's no true relation, they're the first
  // coincidence that the search came upon.
  coefficients: List<Integer>,
  // How many digits the last swap took off the sum, to land within the uncertainty. A coincidence
  // drops k digits about once in 10^k searches.
  drop: F64,
}

// How a full search has ended.
pub data Ending {
  candidate: Candidate,
  // The log10 of the Euclidean norm below which the search saw no relation. It's an estimate.
  reach: F64,
}

type Row = List<Number>

type Search {
  h: List<Row>,
  // Each row has a combination's n coefficients, and then its exact value y.
  combinations: List<Row>,
  fraction_words: Size,
  // The log2 of each input's uncertainty, in the units of y.
  input_noise: List<F64>,
  // The log2 of the largest input.
  largest_input: F64,
  // A batch leaves out the rotations, since they don't change which rows to combine.
  is_trapezoidal: Bool = true,
  // The log2 of the largest |H[j][j]| before the latest swap. PSLQ's bound is its reciprocal.
  largest_diagonal: F64 = 0.0,
  // The rest is working space.
  batch: Batch,
  weights: List<Int>,
  column: List<Int>,
  diagonal: List<F64>,
  rotation: Rotation,
}

// Room for a rotation's cosine and sine, and for the two entries that it's working out.
type Rotation { cos: Number, sin: Number, left: Number, right: Number }

// All the values have to have the same number of places.
pub fn search(values: [Interval]) -> Ending {
  require values.size >= 2, values.all(value => value.places == values[0].places)

  order = by_magnitude(values)
  var state = Search.new(order.map(i => values[i]))
  state.run()

  last = values.size - 1
  coefficients = state.combinations[last][..values.size].map(each => each.to_integer())
  drop = state.y(last - 1).log2() - state.noise(last)
  Ending(Candidate(coefficients, order, drop), state.largest_diagonal)
}

// With the largest value last, no column of the first H is scaled by anything small.
pub fn by_magnitude(values: [Interval]) -> List<Int> {
  var order = all_positions(values.size)
  order.sort_with((a, b) => values[a].center.magnitude.compare(values[b].center.magnitude) < 0)
  order
}

// Puts the coefficients back in the caller's order. The drop is given in bits.
pub fn Candidate.new(sorted: [Integer], order: [Int], drop: F64) -> Candidate {
  var coefficients = List.filled(order.size, Integer.from_int(0))
  for position, i in order { coefficients[i] = sorted[position] }
  Candidate { coefficients, drop: max(drop, 0.0) * digits_per_bit }
}

// The largest diagonal entry is given as its log2.
fn Ending.new(take candidate: Candidate, largest_diagonal: F64) -> Ending {
  Ending { candidate, reach: -largest_diagonal * digits_per_bit }
}

// Allocates all the words that the search will use. The values are in order of magnitude.
fn Search.new(values: [Interval]) -> Search {
  n = values.size
  value_bits = values[n - 1].center.magnitude.bit_length()
  finest = resolution(values, value_bits)
  fraction_words = (max(value_bits - finest, 0) + guard_bits).ceil_div(word_bits)

  // A multiplier can be as large as the reciprocal of the smallest fraction.
  width = fraction_words + max(fraction_words, value_bits.ceil_div(word_bits)) + 2
  zero = Number.zero(width)
  Search {
    h: first_h(values.map(value => value.center), fraction_words, width),
    combinations: List.filled_by(n, row => List.filled_by(n + 1, column => {
      entry = if column == n { values[row].center } else { Integer.from_int(Int(column == row)) }
      Number.from_integer(entry, width)
    })),
    fraction_words,
    input_noise: values.map(value => noise_of_input(value, finest)),
    largest_input: F64(value_bits),
    batch: Batch.new(n),
    weights: List.filled(n * n, 0),
    column: List.filled(n * width, 0),
    diagonal: List.filled(n - 1, 0.0),
    rotation: Rotation { cos: zero, sin: zero, left: zero, right: zero },
  }
}

// Returns the log2 of the least change to an input that H has to be able to show. An exact input is
// treated as that uncertain, so the search always stops with the guard bits to spare. It's small
// enough that a coefficient as large as the largest input doesn't raise it to any other
// uncertainty, or to 1.
fn resolution(values: [Interval], value_bits: Int) -> Int {
  finest_radius =
    values.filter(value => not value.is_exact()).map(value => value.radius.bit_length() - 1).min()
  if not values.any(value => value.is_exact()) { return finest_radius else panic("no values") }

  one = power_of_ten(values[0].places).magnitude.bit_length()
  min(finest_radius else one, one) - (value_bits - one) - values.size - 16
}

fn noise_of_input(value: Interval, finest: Int) -> F64 {
  if value.is_exact() { F64(finest) } else { value.radius_log2() }
}

// Column j is (0, …, 0, s, -x[j] x[j + 1], …, -x[j] x[n - 1]) scaled to length one, where s is the
// sum of the squares after x[j].
fn first_h(x: [Integer], fraction_words: Size, width: Size) -> List<Row> {
  var h = List.filled(x.size, List.filled(x.size - 1, Number.zero(width)))
  var later_squares = x[x.size - 1].mul(x[x.size - 1])
  for j in reverse 0..x.size - 1 {
    squares = later_squares.add(x[j].mul(x[j]))
    length = squares.mul(later_squares).magnitude.sqrt().to_integer()
    h[j][j] = fixed_point_ratio(later_squares, length, fraction_words, width)
    for i in j + 1..x.size {
      h[i][j] = fixed_point_ratio(x[j].mul(x[i]).neg(), length, fraction_words, width)
    }

    later_squares = squares
  }

  h
}

fn fixed_point_ratio(top: Integer, bottom: Integer, fraction_words: Size, width: Size) -> Number {
  ratio = top.shl(fraction_words * word_bits).div_rounded(bottom, :half_even)
  Number.from_integer(ratio else panic("the largest value isn't zero"), width)
}

// Iterates until the last combination cancels within the uncertainty. Only the last is kept short
// by the choice of swaps. If the inputs differ greatly in size, another can have such long
// coefficients that it cancels by chance, with most of the digits still unused.
fn Search.run(edit self) {
  claim never allocates

  while not @cancels(@combinations.size - 1) {
    if @plan_batch() { @apply_batch() } else { @iterate() }
  }
}

// Returns false if floats are too coarse for even one iteration.
fn Search.plan_batch(edit self) -> Bool {
  var unit = 0
  for row in @h {
    for entry in row { unit = max(unit, entry.size) }
  }

  last_y = @y(@h.size - 1).log2()
  for row in 0..@h.size {
    noise = (@noise(row) - last_y).exp2()
    @batch.load_row(row, noise, column => @h[row][column].to_float(unit))
  }

  if not @batch.run() { return false }
  @largest_diagonal = @batch.largest_diagonal.log2() + F64((unit - @fraction_words) * word_bits)
  true
}

fn Search.apply_batch(edit self) {
  dropped = @spent_words()
  @batch.write_h_weights(edit @weights)
  multiword.multiply_matrix(@weights, edit @h, dropped, edit @column)
  @batch.write_combination_weights(edit @weights)
  multiword.multiply_matrix(@weights, edit @combinations, 0, edit @column)
  @is_trapezoidal = false
}

// Returns how many of H's low words hold only rounding error, which grows as fast as y shrinks.
// The guard bits below the diagonal are always kept.
fn Search.spent_words(self) -> Size {
  var largest_y = 0.0
  for row in 0..@h.size { largest_y = max(largest_y, @y(row).log2()) }
  below_guard = F64(@fraction_words * word_bits - guard_bits) + @largest_diagonal
  spent_bits = max(min(@largest_input - largest_y, below_guard), 0.0)
  (spent_bits / F64(word_bits)).to_int() else panic("the sizes are finite")
}

// One iteration of PSLQ, at full precision.
fn Search.iterate(edit self) {
  if not @is_trapezoidal {
    for row in 0..@diagonal.size {
      for column in row + 1..@diagonal.size { @rotate(row, column) }
    }

    @is_trapezoidal = true
  }

  @reduce()
  for j in 0..@diagonal.size {
    @diagonal[j] = @h[j][j].log2() - F64(@fraction_words * word_bits)
  }

  @largest_diagonal = @diagonal.max() else panic("there are at least two values")

  row = row_to_swap(@diagonal)
  @h.swap(row, row + 1)
  @combinations.swap(row, row + 1)
  if row + 1 < @diagonal.size { @rotate(row, row + 1) }
}

fn Search.cancels(self, row: Int) -> Bool { is_within(@y(row).log2(), @noise(row)) }

// The margin covers the rounding of the logarithms.
fn is_within(value_log2: F64, noise: F64) -> Bool { value_log2 <= noise + 0.01 }

fn Search.y(self, row: Int) -> read Number { @combinations[row][@combinations.size] }

fn Search.noise(self, row: Int) -> F64 {
  noise_of_sum(@input_noise, i => @combinations[row][i].log2())
}

// Returns the log2 of how far the inputs' uncertainty could move a combination's value.
fn noise_of_sum(input_noise: [F64], coefficient_log2: fn(Int) -> F64) -> F64 {
  var largest = -F64.infinity(), relative_sum = 0.0
  for i, noise in input_noise {
    term = coefficient_log2(i) + noise
    if term == -F64.infinity() { continue }
    if term > largest {
      relative_sum = relative_sum * (largest - term).exp2() + 1.0
      largest = term
    } else {
      relative_sum += (term - largest).exp2()
    }
  }

  largest + relative_sum.log2()
}

fn row_to_swap(diagonal: [F64]) -> Int {
  var best = 0
  for j in 1..diagonal.size {
    if diagonal[j] + F64(j - best) * log2_gamma > diagonal[best] { best = j }
  }

  best
}

// Rotates columns `row` and `column` so as to clear H[row][column]. The rows above are already zero
// in both.
fn Search.rotate(edit self, row: Int, column: Int) {
  if @h[row][column].size == 0 { return }
  edit cos = @rotation.cos
  edit sin = @rotation.sin
  edit left = @rotation.left
  edit right = @rotation.right
  multiword.set_direction(@h[row][row], @h[row][column], @fraction_words, edit cos, edit sin)
  for edit entries in @h[row..] {
    left.clear()
    left.add_product(entries[row].digits(), cos.digits(), -@fraction_words)
    left.add_product(entries[column].digits(), sin.digits(), -@fraction_words)
    right.clear()
    right.add_product(entries[row].digits(), sin.digits(), -@fraction_words)
    right.negate()
    right.add_product(entries[column].digits(), cos.digits(), -@fraction_words)
    swap(edit entries[row], edit left)
    swap(edit entries[column], edit right)
  }

  @h[row][column].clear()
}

// Hermite reduction: makes each entry of H no more than about half of the diagonal one above it.
fn Search.reduce(edit self) {
  for i in 1..@h.size {
    for j in reverse 0..i {
      while @h[i][j].rough_quotient(@h[j][j]) is some(multiplier) {
        add_row(edit @h, i, j, -multiplier.factor, multiplier.shift)
        add_row(edit @combinations, j, i, multiplier.factor, multiplier.shift)
      }
    }
  }
}

// Adds factor * radix^shift times one row to another.
fn add_row(edit rows: [Row], target: Int, source: Int, factor: Int, shift: Size) {
  rows.edit_two(target, source, (to, from) => {
    for column, entry in from { to[column].add_product(entry.digits(), [factor], shift) }
  })
}
