// PSLQ's matrix H in floats alone, for searches that needn't follow the plain one step by step.
//
// H is kept as ratios to its diagonal, and the squares of that diagonal, so that a corner rotation
// takes no square root. Its rounding errors never have to be repaired, since they amount to
// measuring the coefficients with a slightly different norm.
import ./lanes { Block, Matrix }

// Neighboring rows are swapped if that shrinks the square of the upper one's diagonal to `gain`. A
// quick effort moves the most for each swap, and a thorough one reduces H as the plain search does.
pub table Effort | gain: F64 {
  quick          | 0.8
  thorough       | 0.99
}

// Entries grow faster than exponentially until they're reduced, by about ten bits in this many
// sweeps.
const sweeps_per_reduction = 6

// What the weights express: each row of H, or each combination, in terms of the earlier ones.
pub type Tracking = rows | combinations

pub type Triangle {
  pub readonly size: Size,
  // Each entry of H, divided by the diagonal one above it.
  pub ratios: Matrix,
  pub squares: List<F64>,
  pub readonly weights: Matrix,
  tracking: Tracking,
  // How many of each there have been since the last reduction.
  sweeps: Int = 0,
  swaps: Int = 0,
  // The most swaps in one sweep since the weights were reset.
  most_swaps: Int = 0,
}

// H starts as the identity.
pub fn Triangle.new(size: Size, tracking: Tracking) -> Triangle {
  var ratios = Matrix(size)
  ratios.set_identity(8 * ratios.width)
  Triangle { size, ratios, squares: List.filled(size, 1.0), weights: Matrix(size), tracking }
}

// Adds a row of zeros.
pub fn Triangle.push_row(edit self) {
  if @size == 8 * @ratios.width {
    var wider = Triangle(@size + 1, @tracking)
    for i in 0..@size {
      wider.ratios.row(i)[..@ratios.width].copy_from(@ratios.row(i))
    }

    (@ratios, @weights) = (wider.ratios, wider.weights)
  }

  @squares.push(0.0)
  @size += 1
}

// The weights then make that row zero.
pub fn Triangle.pop_row(edit self) {
  require @size > 0

  @size -= 1
  @squares.truncate(@size)
  @ratios.row(@size).fill(lanes.zeros)
  @ratios.at(@size, @size) = 1.0
  @weights.row(@size).fill(lanes.zeros)
}

pub inline fn Triangle.reset_weights(edit self) {
  @weights.set_identity(@size)
  @most_swaps = 0
}

// Gives H another column, of these entries times the square root of `weight`, and rotates it away.
// Returns the square of the entries' length, as measured by the inverse of H before.
pub inline fn Triangle.add_column(edit self, edit entries: [Block], weight: F64) -> F64 {
  var left = weight, leverage = 0.0
  for j in 0..@size {
    (entry, square) = (lanes.at(entries, j), @squares[j])
    @squares[j] += left * entry * entry
    share = left / @squares[j]
    left = square * share
    leverage += entry * entry / square
    for i in j + 1..@size {
      edit ratio = @ratios.at(i, j)
      edit rest = lanes.at(edit entries, i)
      rest -= entry * ratio
      ratio += entry * share * rest
    }
  }

  leverage
}

// Swaps the pairs among the first `count` rows that gain by it, even ones and then odd, as
// multipair PSLQ does. Returns whether another sweep is worth that effort.
pub inline fn Triangle.sweep(edit self, count: Int, effort: Effort) -> Bool {
  gain = effort.gain
  var swaps = 0, is_steep = false
  for parity in 0..2 {
    for j in parity..count - 1 by 2 {
      ratio = @ratios.at(j + 1, j)
      factor = ratio.round_half_even()
      (rest, upper) = (ratio - factor, @squares[j])
      square = (rest * rest).mul_add(upper, @squares[j + 1])
      if square < gain * upper {
        @swap(j, factor, rest, square)
        swaps += 1
        is_steep |= 16.0 * square < upper
      }
    }
  }

  @sweeps += 1
  @swaps += swaps
  @most_swaps = max(@most_swaps, swaps)
  if @sweeps >= sweeps_per_reduction and @swaps >= @size and @size > 6 { @reduce() }
  match effort {
    :quick => is_steep or swaps >= max(@most_swaps / 3, 1)
    :thorough => swaps > 0
  }
}

// Takes `factor` times row j from the next row, which leaves the ratio `rest`. Then swaps them, and
// rotates the corner away, which leaves `square` on row j's diagonal.
pub inline fn Triangle.swap(edit self, j: Int, factor: F64, rest: F64, square: F64) {
  width = @ratios.width
  swap_reduced(edit @ratios, j, ((j + 1) >> 3) + 1, factor)
  match @tracking {
    :rows => swap_reduced(edit @weights, j, width, factor)
    :combinations => swap_increased(edit @weights, j, factor)
  }

  shrink = @squares[j] / square
  @squares[j + 1] *= shrink
  @squares[j] = square
  turn = rest * shrink

  var at = j * width + (j >> 3)
  (next, end) = (((j + 1) >> 3) - (j >> 3), @size * width)
  while at < end {
    (left, right) = (@ratios.blocks[at][j & 7], @ratios.blocks[at + next][(j + 1) & 7])
    turned = right.mul_add(-rest, left)
    @ratios.blocks[at][j & 7] = turned.mul_add(turn, right)
    @ratios.blocks[at + next][(j + 1) & 7] = turned
    at += width
  }
}

// Hermite reduction, eight rows by eight columns at a time.
pub simd fn Triangle.reduce(edit self) {
  (@sweeps, @swaps) = (0, 0)
  width = @ratios.width
  for group in 0..lanes.blocks_for(@size) {
    for b in reverse 0..=group {
      var upper = [lanes.zeros; 8], lower = [lanes.zeros; 8], largest = lanes.zeros
      own = F64(Int(b == group))
      for r in 0..8 {
        upper[r] = @ratios.blocks[(8 * b + r) * width + b]
        entries = @ratios.blocks[(8 * group + r) * width + b]
        lower[r] = lanes.make(k => if k == r { entries[k] - own } else { entries[k] })
        largest = lanes.larger_magnitudes(largest, lower[r])
      }

      if lanes.all(k => largest[k] <= 0.5) { continue }

      // With the rows side by side, each step finds one multiplier for all eight.
      var columns = [lanes.zeros; 8]
      for j in 0..8 { columns[j] = lanes.make(r => lower[r][j]) }
      for j in reverse 0..8 {
        columns[j] = lanes.make(r => lanes.nearest(columns[j][r]))
        for k in 0..j {
          columns[k] = lanes.add_multiple(columns[k], -upper[j][k], columns[j])
        }
      }

      subtract_group(edit @ratios, group, columns, b, b + 1)
      match @tracking {
        :rows => subtract_group(edit @weights, group, columns, b, width)
        :combinations => add_group(edit @weights, b, columns, group)
      }
    }
  }
}

// Swaps row j with what's left of the next row after taking `factor` times row j from it.
inline fn swap_reduced(edit matrix: Matrix, j: Int, blocks: Int, factor: F64) {
  for at in j * matrix.width..j * matrix.width + blocks {
    upper = matrix.blocks[at]
    matrix.blocks[at] = lanes.add_multiple(matrix.blocks[at + matrix.width], -factor, upper)
    matrix.blocks[at + matrix.width] = upper
  }
}

// The matching change to the combinations, which is the inverse transposed.
inline fn swap_increased(edit matrix: Matrix, j: Int, factor: F64) {
  for at in j * matrix.width..(j + 1) * matrix.width {
    lower = matrix.blocks[at + matrix.width]
    matrix.blocks[at + matrix.width] = lanes.add_multiple(matrix.blocks[at], factor, lower)
    matrix.blocks[at] = lower
  }
}

// From row r of the target group, takes factors[j][r] times each row j of the source, as it was.
inline fn subtract_group(
  edit matrix: Matrix,
  target: Int,
  factors: [Block; 8],
  source: Int,
  blocks: Int,
) {
  for b in 0..blocks {
    var rows = [lanes.zeros; 8]
    for j in 0..8 { rows[j] = matrix.blocks[(8 * source + j) * matrix.width + b] }
    for r in 0..8 {
      var sum = matrix.blocks[(8 * target + r) * matrix.width + b]
      for j in 0..8 { sum = lanes.add_multiple(sum, -factors[j][r], rows[j]) }
      matrix.blocks[(8 * target + r) * matrix.width + b] = sum
    }
  }
}

// The matching change to the combinations. Within one group, it has to use the rows as they become.
inline fn add_group(edit matrix: Matrix, target: Int, factors: [Block; 8], source: Int) {
  for b in 0..matrix.width {
    var rows = [lanes.zeros; 8]
    for r in 0..8 { rows[r] = matrix.blocks[(8 * source + r) * matrix.width + b] }
    for j in reverse 0..8 {
      var sum = matrix.blocks[(8 * target + j) * matrix.width + b]
      for r in reverse 0..8 { sum = lanes.add_multiple(sum, factors[j][r], rows[r]) }
      matrix.blocks[(8 * target + j) * matrix.width + b] = sum
      if target == source { rows[j] = sum }
    }
  }
}
