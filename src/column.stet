// A column of signed multiword numbers, laid out so that a vector instruction works on eight of
// them. Each word is a float that holds a balanced digit in radix 2^24, which leaves room to add up
// whole multiples of words exactly.
import big { Integer }
import ./lanes { Block, Matrix }

pub const word_bits = 24
const radix = F64(1 << word_bits)

// The magnitudes of the weights that make one number may add up to this.
const weight_limit = F64(1 << 29)

// This many products of two words add up exactly.
const exact_terms = 64

pub type Column {
  // Each group of eight numbers has `capacity` blocks, lowest words first.
  words: List<Block>,
  capacity: Size,
  // The words from here up are zero in every number.
  size: Size = 0,
  // Working space, with an item for each group.
  sources: List<[Block; 4]>,
  carries: List<Block>,
}

// Returns `count` zeros, with room for numbers of this many bits.
pub fn Column.new(count: Size, bits: Size) -> Column {
  capacity = (bits / word_bits + 4).round_up(4)
  var column = Column { words: [], capacity, sources: [], carries: [] }
  column.grow_to(count)
  column
}

pub fn Column.grow_to(edit self, count: Size) {
  groups = lanes.blocks_for(count)
  @words.grow_to(groups * @capacity, lanes.zeros)
  @sources.grow_to(groups, [lanes.zeros; 4])
  @carries.grow_to(groups, lanes.zeros)
}

inline fn Column.word(self, index: Int, place: Int) -> edit F64 {
  @words[(index >> 3) * @capacity + place][index & 7]
}

// Returns a number's words, lowest first.
pub fn words_of(value: Integer) -> List<F64> {
  limbs = value.magnitude.limbs
  sign = value.sign()
  var words = List<F64>(), carry = 0
  words.reserve(limbs.size * 3 + 1)
  for bit in 0..value.magnitude.bit_length() by word_bits {
    (limb, shift) = (bit >> 6, bit & 63)
    above = if shift > 64 - word_bits { (limbs.get(limb + 1) else 0) <<% (64 - shift) } else { 0 }
    digit = Int(((limbs[limb] >> shift) | above) & ((1 << word_bits) - 1)) + carry
    carry = Int(digit >= 1 << (word_bits - 1))
    words.push(F64(sign * (digit - (carry << word_bits))))
  }

  if carry != 0 { words.push(F64(sign)) }
  words
}

// Sets a number to one whose words start at this place.
pub fn Column.set(edit self, index: Int, words: [F64], place: Size = 0) {
  require place + words.size <= @capacity

  for at in 0..@size { @word(index, at) = 0.0 }
  for at, word in words { @word(index, place + at) = word }
  @size = max(@size, place + words.size)
}

pub fn Column.to_integer(self, index: Int) -> Integer {
  var value = Integer.from_int(0)
  for place in reverse 0..@size {
    word = @word(index, place).to_int() else panic("a word is a small whole number")
    value = value.shl(word_bits).add_int(word)
  }

  value
}

// Writes the numbers as floats, which are exact to 72 bits below the largest one. Returns the power
// of two that they're in units of.
pub inline fn Column.write_floats(self, edit floats: [Block]) -> Int {
  for group, edit block in floats {
    var sum = lanes.zeros
    for place in max(@size - 4, 0)..@size {
      sum = lanes.add_multiple(@words[group * @capacity + place], 1.0 / radix, sum)
    }

    block = sum
  }

  (@size - 1) * word_bits
}

// Multiplies the column by a matrix, whose transpose is given. Returns false if the
// weights or the products are too large, and the column is then of no more use.
pub simd fn Column.multiply(edit self, transposed: Matrix) -> Bool {
  require transposed.width == @carries.size
  claim never allocates

  if not (transposed.largest_column_sum() <= weight_limit) { return false }
  end = (@size + 2).round_up(4)
  if end > @capacity { return false }

  groups = transposed.width
  @carries.fill(lanes.zeros)
  for place in 0..end by 4 {
    for group, edit source in @sources {
      words = @words[group * @capacity + place..][..4]
      for k in 0..4 { source[k] = words[k] }
    }

    for group in 0..groups {
      sums = weighted_sums(@sources, transposed, group)
      var carry = @carries[group]
      edit words = @words[group * @capacity + place..][..4]
      for k in 0..4 { words[k] = take_word(sums[k], edit carry) }
      @carries[group] = carry
    }
  }

  @trim(end)
  true
}

// Returns one group of a matrix's products with four vectors, which are stored a group at a time.
inline fn weighted_sums(sources: [[Block; 4]], transposed: Matrix, group: Int) -> [Block; 4] {
  var sums = [lanes.zeros; 4]
  for other, source in sources {
    weights = transposed.group(other)
    for j in 0..8 {
      weight = weights[j * transposed.width + group]
      for k in 0..4 { sums[k] = lanes.add_multiple(sums[k], source[k][j], weight) }
    }
  }

  sums
}

// Columns that aren't read often. The matrices to multiply them by are multiplied together for as
// long as their product is small enough, which is cheaper.
pub type Ledger {
  pub columns: List<Column>,
  // The transpose of that product, and its largest column sum, which is zero if there's none.
  pending: Matrix,
  pending_sum: F64 = 0.0,
  sources: List<[Block; 4]>,
}

pub fn Ledger.new(take columns: List<Column>, count: Size) -> Ledger {
  Ledger {
    columns,
    pending: Matrix(count),
    sources: List.filled(lanes.blocks_for(count), [lanes.zeros; 4]),
  }
}

// This is `Column.multiply`, except that the columns may be out of date until `settle` is called.
pub simd fn Ledger.multiply(edit self, transposed: Matrix) -> Bool {
  require transposed.width == @pending.width
  claim never allocates

  if not (@pending_sum * transposed.largest_column_sum() <= weight_limit) and not @settle() {
    return false
  }

  if @pending_sum == 0.0 {
    @pending.blocks.copy_from(transposed.blocks)
  } else {
    for row in 0..8 * @pending.width by 4 {
      for group, edit source in @sources {
        for k in 0..4 { source[k] = @pending.row(row + k)[group] }
      }

      for group in 0..@pending.width {
        sums = weighted_sums(@sources, transposed, group)
        for k in 0..4 { @pending.row(row + k)[group] = sums[k] }
      }
    }
  }

  @pending_sum = max(@pending.largest_column_sum(), 1.0)
  true
}

pub fn Ledger.settle(edit self) -> Bool {
  claim never allocates

  if @pending_sum == 0.0 { return true }
  @pending_sum = 0.0
  for edit column in @columns {
    if not column.multiply(@pending) { return false }
  }

  true
}

// Sets each number to the fractional part, from -1/2 to 1/2, of the matching one in `whole` times a
// factor. The factor has `factor_places` words after its point, and the results have `places`.
pub simd fn Column.set_fractions(
  edit self,
  whole: Column,
  factor: [F64],
  factor_places: Size,
  places: Size,
) {
  require places <= min(factor_places, @capacity), @carries.size == whole.carries.size
  claim never allocates

  lowest = factor_places - places
  for group in 0..@carries.size {
    words = whole.words[group * whole.capacity..][..whole.size]
    edit fractions = @words[group * @capacity..][..@capacity]
    fractions[places..max(places, @size)].fill(lanes.zeros)

    // The two places below the lowest can still carry into it.
    var carry = lanes.zeros
    for place in max(lowest - 2, 0)..factor_places {
      var word = take_word(lanes.zeros, edit carry)
      end = min(words.size, place + 1)
      for start in max(place + 1 - factor.size, 0)..end by exact_terms {
        for at in start..min(start + exact_terms, end) {
          word = lanes.add_multiple(word, factor[place - at], words[at])
        }

        var excess = lanes.zeros
        word = take_word(word, edit excess)
        carry = lanes.add_multiple(carry, 1.0, excess)
      }

      if place >= lowest { fractions[place - lowest] = word }
    }
  }

  @trim(places)
}

// Returns the lowest digits of sum + carry, and leaves the rest as the next carry.
inline fn take_word(sum: Block, edit carry: Block) -> Block {
  total = lanes.make(k => sum[k] + carry[k])
  carry = lanes.make(k => lanes.nearest(total[k] * (1.0 / radix)))
  lanes.add_multiple(total, -radix, carry)
}

// Sets the size, given that the words from `limit` up are zero.
inline fn Column.trim(edit self, limit: Size) {
  @size = limit
  while @size > 0 {
    for group in 0..@carries.size {
      top = @words[group * @capacity + @size - 1]
      if not lanes.all(k => top[k] == 0.0) { return }
    }

    @size -= 1
  }
}
