// Floats in blocks of eight, which a `simd fn` keeps in vector registers, and matrices of them.
pub type Block = [F64; 8]

pub const zeros: Block = [0.0; 8]

// The rows of the identity matrix.
pub const units: [Block; 8] = pattern((row, lane) => lane == row)

// Row n has ones in its first n lanes.
pub const prefixes: [Block; 9] = pattern((row, lane) => lane < row)

fn pattern<rows>(is_one: fn(Int, Int) -> Bool) -> [Block; rows] {
  var blocks = [zeros; rows]
  for row in 0..rows { blocks[row] = make(lane => F64(Int(is_one(row, lane)))) }
  blocks
}

// Adding this and taking it away rounds a float below 2^51 to a whole number, and is quicker than
// the instruction for that.
const rounder = F64(3 << 51)

pub fn blocks_for(count: Size) -> Size { count.ceil_div(8) }

pub inline fn make(lane: fn(Int) -> F64) -> Block {
  var block = zeros
  for k in 0..8 { block[k] = lane(k) }
  block
}

// Returns a + factor * b, rounded once.
pub inline fn add_multiple(a: Block, factor: F64, b: Block) -> Block {
  make(k => b[k].mul_add(factor, a[k]))
}

pub inline fn nearest(x: F64) -> F64 { (x + rounder) - rounder }

// Returns a bit for each lane that passes.
pub inline fn mask(test: fn(Int) -> Bool) -> u8 {
  var bits: u8 = 0
  for k in 0..8 {
    bits |= if test(k) { u8(1) << k } else { 0 }
  }

  bits
}

pub inline fn all(test: fn(Int) -> Bool) -> Bool { mask(k => not test(k)) == 0 }

inline fn larger(a: F64, b: F64) -> F64 {
  if a > b { a } else { b }
}

pub inline fn larger_magnitudes(largest: Block, block: Block) -> Block {
  make(k => larger(block[k].abs(), largest[k]))
}

pub inline fn largest_lane(block: Block) -> F64 {
  fours = make(k => larger(block[k], block[k ^ 4]))
  twos = make(k => larger(fours[k], fours[k ^ 2]))
  larger(twos[0], twos[1])
}

pub inline fn largest_magnitude(blocks: [Block]) -> F64 {
  var largest = zeros
  for block in blocks { largest = larger_magnitudes(largest, block) }
  largest_lane(largest)
}

// Each of the three passes swaps one bit of the row's number with that bit of the lane's.
pub inline fn transposed(rows: [Block; 8]) -> [Block; 8] {
  var ones = [zeros; 8], twos = [zeros; 8], fours = [zeros; 8]
  for r in 0..8 { ones[r] = exchanged(rows, r, 1) }
  for r in 0..8 { twos[r] = exchanged(ones, r, 2) }
  for r in 0..8 { fours[r] = exchanged(twos, r, 4) }
  fours
}

inline fn exchanged(rows: [Block; 8], r: Int, bit: Int) -> Block {
  make(k => if k & bit == r & bit { rows[r][k] } else { rows[r ^ bit][k ^ bit] })
}

pub inline fn dot(a: [Block], b: [Block]) -> F64 {
  require a.size == b.size

  var sums = zeros
  for at in 0..a.size { sums = make(k => a[at][k].mul_add(b[at][k], sums[k])) }
  sums.sum()
}

pub inline fn at(blocks: [Block], index: Int) -> edit F64 { blocks[index >> 3][index & 7] }

// A square matrix, stored by rows, and padded with zeros to whole blocks both ways.
pub data Matrix { blocks: List<Block>, width: Width }

// The blocks in a row. A wider matrix wouldn't fit in a 64-bit address space.
pub type Width = Int where 0 <= it <= 1 << 28

pub fn Matrix.new(size: Size) -> Matrix {
  width = blocks_for(size)
  Matrix { blocks: List.filled(8 * width * width, zeros), width }
}

pub inline fn Matrix.row(self, row: Int) -> edit [Block] {
  @blocks[row * @width..(row + 1) * @width]
}

pub inline fn Matrix.at(self, row: Int, column: Int) -> edit F64 {
  @blocks[row * @width + (column >> 3)][column & 7]
}

pub inline fn Matrix.set_identity(edit self, size: Size) {
  @blocks.fill(zeros)
  for i in 0..size { @at(i, i) = 1.0 }
}

// Swaps a row with the next, as far as this many blocks.
pub inline fn Matrix.swap_rows(edit self, row: Int, blocks: Int) {
  for b in row * @width..row * @width + blocks { @blocks.swap(b, b + @width) }
}

// Adds a multiple of one row to another, as far as this many blocks.
pub inline fn Matrix.add_row(edit self, target: Int, factor: F64, source: Int, blocks: Int) {
  for b in 0..blocks {
    @blocks[target * @width + b] =
      add_multiple(@blocks[target * @width + b], factor, @blocks[source * @width + b])
  }
}

// Returns the eight rows from 8 * group on.
pub inline fn Matrix.group(self, group: Int) -> edit [Block] {
  @blocks[8 * group * @width..(8 * group + 8) * @width]
}

// Subtracts multiples of a group of rows from the target, as far as this many blocks.
pub inline fn Matrix.subtract_rows(
  edit self,
  target: Int,
  group: Int,
  factors: Block,
  blocks: Int,
) {
  for c in 0..blocks {
    var sum = @blocks[target * @width + c]
    for j in 0..8 {
      row = @blocks[(8 * group + j) * @width + c]
      sum = make(k => (-row[k]).mul_add(factors[j], sum[k]))
    }

    @blocks[target * @width + c] = sum
  }
}

// Adds multiples of the source to the eight rows from 8 * group on.
pub inline fn Matrix.add_to_rows(edit self, group: Int, factors: Block, source: Int) {
  for c in 0..@width {
    block = @blocks[source * @width + c]
    if all(k => block[k] == 0.0) { continue }
    for j in 0..8 {
      edit sum = @blocks[(8 * group + j) * @width + c]
      sum = add_multiple(sum, factors[j], block)
    }
  }
}

pub inline fn Matrix.transpose_from(edit self, other: Matrix) {
  require @width == other.width

  for group in 0..@width {
    for b in 0..@width {
      var tile = [zeros; 8]
      for j in 0..8 { tile[j] = other.blocks[(8 * b + j) * @width + group] }
      tile = transposed(tile)
      for j in 0..8 { @blocks[(8 * group + j) * @width + b] = tile[j] }
    }
  }
}

// Returns the largest sum of the magnitudes in a column. It's infinite if any entry isn't finite.
pub inline fn Matrix.largest_column_sum(self) -> F64 {
  var largest = zeros
  for b in 0..@width {
    var sums = zeros
    for row in 0..8 * @width {
      sums = make(k => sums[k] + @blocks[row * @width + b][k].abs())
    }

    if not all(k => sums[k] < F64.infinity()) { return F64.infinity() }
    largest = larger_magnitudes(largest, sums)
  }

  largest_lane(largest)
}
