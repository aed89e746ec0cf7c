// PSLQ's lower bound on the size of a relation, kept up to date as numbers are added one at a time.
// It keeps no combinations, so it can rule relations out, but can't propose one.
//
// Call the first number x, and the others x[k]. Each row of H stands for a whole number q, and is a
// rotation of (q * precision, q * x[1] / x - p[1], q * x[2] / x - p[2], …) for some whole numbers
// p. Its dot product with (sum / (x * precision), -c[1], -c[2], …) is whole, for any coefficients c
// and the sum that they give. So if H's diagonal is small, all such vectors are long.
//
// Another number adds a row and a column to H, and leaves the work that's done so far in place. All
// the degrees of a polynomial together cost about as much as a search at the highest.
import big { Integer }
import ./column { Column, Ledger, word_bits }
import ./lanes { Block, Matrix }
import ./triangle { Effort, Triangle }

// A new column starts out scaled down, and grows by this many bits in each round.
const bits_per_round = 24

// The bits that a new column keeps below the diagonal.
const guard_bits = 56

// The last row is dropped if its diagonal entry is this many bits above the others, shared among
// them. That happens by chance in one round in 2^24, or more rarely still with many rows.
const outlier_bits = 24

// Deep insertions can go on for a very long time, and gain little after this many rounds.
const deep_rounds = 15

pub type Bound {
  precision: Size,
  h: Triangle,
  // H is in units of this power of two.
  unit: Int,
  // It has just the one column.
  q: Ledger,
  // The words after the point in a ratio that's added.
  ratio_places: Size,
  // Whether a row has been dropped. It stood for a relation, or something close to one.
  has_dropped: Bool = false,
  // The rest is working space.
  newest: Column,
  floats: List<Block>,
  transposed: Matrix,
}

// Starts with one number. A combination will count as a relation if its sum, divided by that number
// and by the norm of its coefficients, is at most 2^-precision.
pub fn Bound.new(precision: Size) -> Bound {
  bits = precision + guard_bits + 2 * word_bits
  var q = Column(1, bits)
  q.set(0, [1.0])
  Bound {
    precision,
    h: Triangle(1, :rows),
    unit: -precision,
    q: Ledger([q], 1),
    ratio_places: bits / word_bits,
    newest: Column(1, bits + word_bits),
    floats: [lanes.zeros],
    transposed: Matrix(1),
  }
}

// How many bits after the point `add` needs.
pub fn Bound.ratio_bits(self) -> Size { @ratio_places * word_bits }

pub fn Bound.ratio(self, top: Integer, bottom: Integer) -> Integer {
  top.shl(@ratio_bits()).div_rounded(bottom, :half_even) else panic("the first number isn't zero")
}

// Adds a number, given as its ratio to the first. It takes longer to leave
// the bound tight. Returns false, and is of no more use, on finding a second relation or losing
// precision.
pub fn Bound.add(edit self, ratio: Integer, is_tight: Bool) -> Bool {
  smallest = @unit + bits_of(@h.squares.min() else panic("H has a row"))
  places = min((max(-smallest, 0) + guard_bits).ceil_div(word_bits), @ratio_places)
  @h.push_row()
  if @floats.size < @h.ratios.width {
    @q.columns[0].grow_to(@h.size)
    @q = Ledger(replace(edit @q.columns, []), @h.size)
    @newest.grow_to(@h.size)
    @floats.push(lanes.zeros)
    @transposed = Matrix(@h.size)
  }

  @newest.set_fractions(@q.columns[0], column.words_of(ratio), @ratio_places, places)
  @newest.set(@h.size - 1, [1.0], places)
  @absorb(smallest, places * word_bits, is_tight)
}

// Raises the newest column from a scale of 2^start to its full size, reducing H as it goes.
simd fn Bound.absorb(edit self, start: Int, fraction_bits: Int, is_tight: Bool) -> Bool {
  claim never allocates

  var scale = start, has_started = false
  while scale < 0 or not has_started {
    step = min(max(bits_per_round - @outlier(), 1), -scale)
    scale += step
    float_unit = @newest.write_floats(edit @floats)
    factor = F64(1).ldexp(float_unit - fraction_bits + scale - @unit)
    for edit block in @floats { block = lanes.make(k => block[k] * factor) }

    // Where the column is already part of H, its leverage can't exceed one. That checks the floats
    // against the exact words.
    present = if has_started { F64(1).ldexp(-2 * step) } else { 0.0 }
    leverage = @h.add_column(edit @floats, 1.0 - present) * present
    if has_started and not (leverage < 1.05) { return false }
    has_started = true

    @h.reset_weights()
    effort: Effort = if is_tight and scale == 0 { :thorough } else { :quick }
    while @h.sweep(@h.size, effort) {}
    @h.reduce()
    if not @h.squares.all(square => square.is_finite() and square > 0.0) { return false }

    // The rows that are left bound every vector but the multiples of one.
    if @outlier() > 8 and @outlier() * (@h.size - 1) > outlier_bits {
      if @has_dropped { return false }
      @h.pop_row()
      @has_dropped = true
    }

    @transposed.transpose_from(@h.weights)
    if not @q.multiply(@transposed) or not @newest.multiply(@transposed) { return false }
    @rescale()
  }

  @q.settle()
}

// Returns how many bits the last diagonal entry stands above the others.
inline fn Bound.outlier(self) -> Int {
  last = @h.size - 1
  others = @h.squares[..last].max() else return 0
  if @h.squares[last] > others { bits_of(@h.squares[last] / others) } else { 0 }
}

inline fn Bound.rescale(edit self) {
  shift = bits_of(@h.squares[0])
  factor = F64(1).ldexp(-2 * shift)
  for edit square in @h.squares { square *= factor }
  @unit += shift
}

// Returns roughly the log2 of a square's root.
inline fn bits_of(square: F64) -> Int { square.frexp().1 >> 1 }

// Returns the log2 of a norm that every relation's coefficients reach.
pub fn Bound.least_norm(self) -> F64 {
  if @has_dropped { 0.0 } else { @norm_from(@h.squares) }
}

// The same, apart from one relation and its multiples.
pub fn Bound.least_norm_but_one(self) -> F64 {
  @norm_from(@h.squares[..@h.size - 1 + Int(@has_dropped)])
}

// Half a bit allows for the relation's sum, which is part of its vector.
fn Bound.norm_from(self, squares: [F64]) -> F64 {
  -0.5 * (squares.max() else panic("there are two numbers")).log2() - F64(@unit) - 0.5
}

// Returns how many bits the largest diagonal entry and the last are above the mean, or none if a
// row has been dropped.
pub fn Bound.unevenness(self) -> (F64, F64)? {
  if @has_dropped { return none }
  bits = @h.squares.map(square => 0.5 * square.log2())
  mean = bits.sum() / F64(bits.size)
  ((bits.max() else panic("H has a row")) - mean, bits[bits.size - 1] - mean)
}

// Returns the most bits that the last diagonal entry rises above the mean, as H is reduced further
// than swaps of neighbors can. With many numbers, a search comes upon some short combinations by
// luck, which only this brings out.
pub simd fn Bound.last_if_deepened(self) -> F64 {
  var h = copy @h, highest = 0.0
  mean = h.squares.sum(square => square.log2()) / F64(h.size)
  for _ in 0..deep_rounds {
    h.reset_weights()
    has_moved = h.move_rows_up()
    while h.sweep(h.size, :thorough) {}
    h.reduce()
    highest = max(highest, h.squares[h.size - 1])
    if not has_moved { break }
  }

  0.5 * (highest.log2() - mean)
}

// Returns how much of the shortest vector that has been found is its sum, as a squared cosine. For
// random numbers, that's about one over their count.
pub simd fn Bound.share_of_sum(edit self) -> F64 {
  float_unit = @q.columns[0].write_floats(edit @floats)
  factor = F64(1).ldexp(float_unit - @precision - @unit)
  for edit block in @floats { block = lanes.make(k => block[k] * factor) }
  _ = @h.add_column(edit @floats, 0.0)
  lanes.at(@floats, @h.size - 1).powi(2) / @h.squares[@h.size - 1]
}
