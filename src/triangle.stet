// PSLQ's matrix H in floats alone, for searches that needn't follow the plain one step by step.
//
// H is kept as ratios to its diagonal, and the squares of that diagonal, so that a corner rotation
// takes no square root. Its rounding errors never have to be repaired, since they amount to
// measuring the coefficients with a slightly different norm.
import ./batch { unreduced }
import ./lanes { Block, Matrix, Width }

// Neighboring rows are swapped if that shrinks the square of the upper one's diagonal to `gain`. A
// quick effort moves the most for each swap, and a thorough one reduces H as the plain search does.
pub table Effort | gain: F64 {
  quick          | 0.8
  thorough       | 0.99
}

// Entries grow faster than exponentially until they're reduced, by about ten bits in this many
// sweeps.
const sweeps_per_reduction = 6

// The same, for sweeps that make only a few swaps each.
const swaps_per_reduction = 200

// Until the end of a batch, it does no harm to leave ratios as large as this.
const tolerated = 8.0

// What the weights express: each row of H, or each combination, in terms of the earlier ones.
pub type Tracking = rows | combinations

pub type Triangle {
  pub readonly size: Size,
  // Each entry of H, divided by the diagonal one above it.
  pub ratios: Matrix,
  pub squares: List<F64>,
  pub readonly weights: Matrix,
  tracking: Tracking,
  // How many of each there have been since the last reduction.
  sweeps: Int = 0,
  swaps: Int = 0,
  // The most swaps in one sweep since the weights were reset.
  most_swaps: Int = 0,
  // Whether a swap in the latest sweep gained two bits or more.
  is_steep: Bool = false,
  // Working space.
  chosen: List<u32>,
  corners: List<Corners>,
  factors: List<Block> = List.filled(8, lanes.zeros),
}

// The rotations that are due in one block of columns. Each pair has ones in `marks`, its rest in
// its right lane, and its turn in its left.
type Corners { marks: Block = lanes.zeros, rests: Block = lanes.zeros, turns: Block = lanes.zeros }

// H starts as the identity.
pub fn Triangle.new(size: Size, tracking: Tracking) -> Triangle {
  var ratios = Matrix(size)
  ratios.set_identity(8 * ratios.width)
  Triangle {
    size,
    ratios,
    squares: List.filled(size, 1.0),
    weights: Matrix(size),
    tracking,
    chosen: List.filled(4 * ratios.width + 1, 0),
    corners: List.filled(ratios.width, Corners {}),
  }
}

// Returns the H that PSLQ starts with, for these numbers in order of magnitude. Its last row has no
// diagonal entry, and its weights are those of the combinations.
pub fn Triangle.orthogonal_to(x: [Block], size: Size) -> Triangle {
  var h = Triangle(size, :combinations), later_squares = lanes.at(x, size - 1).powi(2)
  for j in reverse 0..size - 1 {
    value = lanes.at(x, j)
    factor = -value / later_squares
    for i in j + 1..size { h.ratios.at(i, j) = factor * lanes.at(x, i) }
    h.squares[j] = later_squares / (later_squares + value * value)
    later_squares += value * value
  }

  h.squares[size - 1] = 0.0
  h
}

// Makes H's columns orthogonal to the combinations' values again.
pub inline fn Triangle.refresh_last_row(edit self, y: [Block]) {
  last = @size - 1
  scale = -1.0 / lanes.at(y, last)
  for b in 0..y.size {
    var sum = lanes.zeros
    for i in 8 * b..last {
      sum = lanes.add_multiple(sum, lanes.at(y, i) * scale, @ratios.row(i)[b])
    }

    @ratios.row(last)[b] = sum
  }

  @ratios.at(last, last) = 1.0

  // Only the diagonal's proportions matter, and this keeps it within a float's range.
  largest = @squares.max() else panic("H has rows")
  for edit square in @squares { square /= largest }
}

// Returns the factor by which swapping the last two rows would shrink the last combination's value.
pub inline fn Triangle.last_rest(self) -> F64 {
  ratio = @ratios.at(@size - 1, @size - 2)
  (ratio - quotient(ratio)).abs()
}

// Adds a row of zeros.
pub fn Triangle.push_row(edit self) {
  if @size == 8 * @ratios.width {
    var wider = Triangle(@size + 1, @tracking)
    for i in 0..@size {
      wider.ratios.row(i)[..@ratios.width].copy_from(@ratios.row(i))
    }

    (@ratios, @weights, @chosen, @corners) =
      (wider.ratios, wider.weights, wider.chosen, wider.corners)
  }

  @squares.push(0.0)
  @size += 1
}

// The weights then make that row zero.
pub fn Triangle.pop_row(edit self) {
  require @size > 0

  @size -= 1
  @squares.truncate(@size)
  @ratios.row(@size).fill(lanes.zeros)
  @ratios.at(@size, @size) = 1.0
  @weights.row(@size).fill(lanes.zeros)
}

pub inline fn Triangle.reset_weights(edit self) {
  @weights.set_identity(@size)
  @most_swaps = 0
}

// Gives H another column, of these entries times the square root of `weight`, and rotates it away.
// Returns the square of the entries' length, as measured by the inverse of H before.
pub inline fn Triangle.add_column(edit self, edit entries: [Block], weight: F64) -> F64 {
  var left = weight, leverage = 0.0
  for j in 0..@size {
    (entry, square) = (lanes.at(entries, j), @squares[j])
    @squares[j] += left * entry * entry
    share = left / @squares[j]
    left = square * share
    leverage += entry * entry / square
    for i in j + 1..@size {
      edit ratio = @ratios.at(i, j)
      edit rest = lanes.at(edit entries, i)
      rest -= entry * ratio
      ratio += entry * share * rest
    }
  }

  leverage
}

// Swaps the pairs among the first `count` rows that gain by it, even ones and then odd, as
// multipair PSLQ does. Returns whether another sweep is worth that effort.
pub simd fn Triangle.sweep(edit self, count: Int, effort: Effort) -> Bool {
  @is_steep = false

  // With a constant width, the loops along a row are unrolled.
  swaps = match @ratios.width {
    1 => @swap_pairs(0, count, effort.gain, 1) + @swap_pairs(1, count, effort.gain, 1)
    2 => @swap_pairs(0, count, effort.gain, 2) + @swap_pairs(1, count, effort.gain, 2)
    else => @swap_pairs(0, count, effort.gain, @ratios.width)
      + @swap_pairs(1, count, effort.gain, @ratios.width)
  }

  @sweeps += 1
  @swaps += swaps
  @most_swaps = max(@most_swaps, swaps)
  if @sweeps >= sweeps_per_reduction and @swaps >= @size and @size > 6 { @reduce(tolerated) }
  match effort {
    :quick => @is_steep or swaps >= max(@most_swaps / 3, 1)
    :thorough => swaps > 0
  }
}

// Moves each row up to the first place whose diagonal it would shrink, even if no single swap would
// gain. These are Schnorr and Euchner's deep insertions. Returns whether any row moved. The weights
// don't follow.
pub inline fn Triangle.move_rows_up(edit self) -> Bool {
  var has_moved = false
  for k in 2..@size {
    for j in reverse 0..k {
      factor = quotient(@ratios.at(k, j))
      if factor != 0.0 { @ratios.add_row(k, -factor, j, (j >> 3) + 1) }
    }

    var square = @squares[k], target = k
    for j in reverse 0..k {
      square += @ratios.at(k, j).powi(2) * @squares[j]
      if square < Effort.thorough.gain * @squares[j] { target = j }
    }

    for j in reverse target..k { @swap(j) }
    if target < k { has_moved = true }
  }

  has_moved
}

// Swaps the inner rows that the batch module would, given that those before `first` haven't
// changed. Returns the first that it swapped.
pub inline fn Triangle.sweep_in_order(edit self, first: Int) -> Int? {
  if @swaps >= swaps_per_reduction { @reduce(tolerated) }
  for i in max(first, 1)..@size { @reduce_near_diagonal(i) }

  var swapped: Int? = none, j = max(first - 1, 0)
  while j + 2 < @size {
    if @would_gain(j, @ratios.at(j + 1, j), Effort.thorough.gain) {
      @swap(j)
      @swaps += 1
      swapped = swapped else j
      j += 1
    }

    j += 1
  }

  swapped
}

// Small relations make many ratios of about one half. Which sign those are left with depends on
// when they're reduced, so the ones that will soon matter can't wait.
inline fn Triangle.reduce_near_diagonal(edit self, i: Int) {
  width = @ratios.width
  for b in reverse max(i - 8, 0) >> 3..=(i - 1) >> 3 {
    var end = min(i - 8 * b, 8)
    loop {
      block = @ratios.blocks[i * width + b]
      large = lanes.mask(k => block[k].abs() > unreduced) & u8((1 << end) - 1)
      if large == 0 { break }
      end = large.bit_width() - 1
      j = 8 * b + end
      factor = lanes.nearest(@ratios.at(i, j))
      @ratios.add_row(i, -factor, j, b + 1)
      @weights.add_row(j, factor, i, width)
    }
  }
}

inline fn Triangle.would_gain(self, j: Int, rest: F64, gain: F64) -> Bool {
  (rest * rest).mul_add(@squares[j], @squares[j + 1]) < gain * @squares[j]
}

// Returns the multiple that the batch module would take away.
inline fn quotient(ratio: F64) -> F64 {
  if ratio.abs() <= unreduced { 0.0 } else { lanes.nearest(ratio) }
}

// Returns how many it swapped, of the pairs that start at even rows, or at odd ones.
inline fn Triangle.swap_pairs(edit self, parity: Int, count: Int, gain: F64, width: Width) -> Int {
  // Listing them first takes no branch that could be mispredicted.
  var swaps = 0
  for j in parity..count - 1 by 2 {
    @chosen[swaps] = u32(j)
    ratio = @ratios.blocks[(j + 1) * width + (j >> 3)][j & 7]
    swaps += Int(@would_gain(j, ratio - lanes.nearest(ratio), gain))
  }

  for at in 0..swaps {
    j = Int(@chosen[at])
    (rest, turn) = @exchange(j, width, ratio => lanes.nearest(ratio))
    if parity == 1 and j & 7 == 7 {
      @rotate_one(j, rest, turn)
      continue
    }

    (left, right) = (lanes.units[j & 7], lanes.units[(j + 1) & 7])
    edit due = @corners[j >> 3]
    due.marks = lanes.make(k => due.marks[k] + left[k] + right[k])
    due.rests = lanes.add_multiple(due.rests, rest, right)
    due.turns = lanes.add_multiple(due.turns, turn, left)
  }

  for b in 0..width {
    Corners { marks, rests, turns } = @corners[b]
    if lanes.all(k => marks[k] == 0.0) { continue }
    @corners[b] = Corners {}
    keeps = lanes.make(k => 1.0 - marks[k] - rests[k])
    var at = 8 * b * width + b
    edit blocks = @ratios.blocks[..@size * width]
    while at < blocks.size {
      row = blocks[at]
      turned = lanes.make(k => row[k].mul_add(keeps[k], row[partner(k, parity)] * marks[k]))
      blocks[at] = lanes.make(k => turned[partner(k, parity)].mul_add(turns[k], turned[k]))
      at += width
    }
  }

  swaps
}

inline fn partner(lane: Int, parity: Int) -> Int { (((lane + parity) ^ 1) - parity) & 7 }

// Swaps rows j and j + 1, and rotates the corner away.
pub inline fn Triangle.swap(edit self, j: Int) {
  (rest, turn) = @exchange(j, @ratios.width, ratio => quotient(ratio))
  @rotate_one(j, rest, turn)
}

// Reduces row j + 1 by row j, swaps them, and sets their diagonal. Returns the ratio that was left
// in the corner, and the one that the rotation will leave there.
inline fn Triangle.exchange(edit self, j: Int, width: Width, round: fn(F64) -> F64) -> (F64, F64) {
  edit ratios = @ratios.blocks[j * width..(j + 2) * width]
  ratio = ratios[width + (j >> 3)][j & 7]
  factor = round(ratio)
  for b in 0..if width <= 2 { width } else { ((j + 1) >> 3) + 1 } {
    upper = ratios[b]
    ratios[b] = lanes.add_multiple(ratios[b + width], -factor, upper)
    ratios[b + width] = upper
  }

  edit weights = @weights.blocks[j * width..(j + 2) * width]
  if @tracking is :rows {
    for b in 0..width {
      upper = weights[b]
      weights[b] = lanes.add_multiple(weights[b + width], -factor, upper)
      weights[b + width] = upper
    }
  } else {
    for b in 0..width {
      lower = weights[b + width]
      weights[b + width] = lanes.add_multiple(weights[b], factor, lower)
      weights[b] = lower
    }
  }

  rest = ratio - factor
  square = (rest * rest).mul_add(@squares[j], @squares[j + 1])
  shrink = @squares[j] / square
  @squares[j + 1] *= shrink
  @squares[j] = square
  @is_steep |= shrink > 16.0
  (rest, rest * shrink)
}

inline fn Triangle.rotate_one(edit self, j: Int, rest: F64, turn: F64) {
  for i in j..@size {
    (left, right) = (@ratios.at(i, j), @ratios.at(i, j + 1))
    turned = right.mul_add(-rest, left)
    @ratios.at(i, j) = turned.mul_add(turn, right)
    @ratios.at(i, j + 1) = turned
  }
}

// Hermite reduction, eight rows by eight columns at a time, wherever they have a ratio over the
// limit.
pub simd fn Triangle.reduce(edit self, limit: F64 = unreduced) {
  (@sweeps, @swaps) = (0, 0)
  width = @ratios.width
  for group in 0..lanes.blocks_for(@size) {
    rows = min(@size - 8 * group, 8)
    for b in reverse 0..=group {
      if not find_factors(
        @ratios.group(group),
        @ratios.group(b),
        b,
        b == group,
        limit,
        edit @factors,
      ) {
        continue
      }

      // Within one group, going upward lets each row use those above it as they were.
      for r in reverse 0..rows {
        factors = @factors[r]
        @ratios.subtract_rows(8 * group + r, b, factors, b + 1)
        if @tracking is :rows { @weights.subtract_rows(8 * group + r, b, factors, width) }
      }

      if @tracking is :combinations {
        for j in reverse 0..8 {
          @weights.subtract_rows(8 * b + j, group, lanes.make(r => -@factors[r][j]), width)
        }
      }
    }
  }
}

// Finds the multiples of the upper eight rows that reduce block b of each of the lower eight.
// Returns false if it's reduced already.
inline fn find_factors(
  lower: [Block],
  upper: [Block],
  b: Int,
  is_diagonal: Bool,
  limit: F64,
  edit factors: [Block],
) -> Bool {
  require factors.size == 8

  width = lower.size >> 3
  own = F64(Int(is_diagonal))
  var rows = [lanes.zeros; 8], largest = lanes.zeros
  for r in 0..8 {
    rows[r] = lanes.add_multiple(lower[r * width + b], -own, lanes.units[r])
    largest = lanes.larger_magnitudes(largest, rows[r])
  }

  if lanes.all(k => largest[k] <= limit) { return false }

  // With the rows side by side, each step finds one multiplier for all eight.
  var columns = lanes.transposed(rows)
  for j in reverse 0..8 {
    columns[j] = lanes.make(r => quotient(columns[j][r]))
    for k in 0..j {
      ratio = upper[j * width + b][k]
      columns[k] = lanes.make(r => (-columns[j][r]).mul_add(ratio, columns[k][r]))
    }
  }

  rows = lanes.transposed(columns)
  for r in 0..8 { factors[r] = rows[r] }
  true
}
