import random
import ./samples { random_integer }

type Count = Int where 1 <= it <= 11

// Half of these have runs of the words at which carries are likeliest to go wrong.
fn any_integer(edit rng: random.Rng, words: Int) -> Integer {
  if rng.below(2) == 0 { return random_integer(edit rng, 1 + rng.below(7 * words)) }
  var value = Integer.from_int(0)
  for _ in 0..rng.below(words + 1) {
    value = value.shl(word_bits).add_int([0, 1, -1, 1 << 23, -(1 << 23)][rng.below(5)])
  }

  value
}

fn column_of(values: [Integer], bits: Size) -> Column {
  var column = Column(values.size, bits)
  for i, value in values { column.set(i, words_of(value)) }
  column
}

test "a matrix product agrees with big integers" (seed: u64, count: Count) {
  var rng = random.new(seed)
  values = List.filled_by(count, _ => any_integer(edit rng, 9))
  limit = (1 << 29) / count
  weights = List.filled_by(count * count, _ => [limit, -limit, rng.below(limit), 0][rng.below(4)])
  var matrix = Matrix(count), transposed = Matrix(count), column = column_of(values, 260)
  for at, weight in weights { matrix.at(at / count, at % count) = F64(weight) }
  transposed.transpose_from(matrix)

  expect column.multiply(transposed)
  for i in 0..count {
    var sum = Integer.from_int(0)
    for k, value in values { sum = sum.add(value.mul_int(weights[i * count + k])) }
    expect column.to_integer(i) == sum
  }
}

test "a product that might not be exact, or might not fit, is refused" {
  var weights = Matrix(1), column = column_of([Integer.from_int(1)], 24)
  weights.at(0, 0) = each(F64(1 << 29) + 1.0, F64.nan(), -F64.infinity())
  expect not column.multiply(weights)

  weights.at(0, 0) = F64(1 << 29)
  column = column_of([Integer.from_int(1)], 24)
  expect List.filled_by(8, _ => column.multiply(weights)).has(false)
}

test "floats agree with big integers" (seed: u64, count: Count) {
  var rng = random.new(seed)
  values = List.filled_by(count, _ => any_integer(edit rng, 9))
  var floats = List.filled(lanes.blocks_for(count), lanes.zeros)
  unit = column_of(values, 260).write_floats(edit floats)
  exact = values.map(value => value.to_float() else panic("nine words fit in a float"))
  largest = exact.map(value => value.abs()).max() else 0.0
  for i, value in exact {
    expect (lanes.at(floats, i).ldexp(unit) - value).abs() <= value.abs() * 1e-15 + largest * 1e-21
  }
}

test "fractions agree with big integers" (seed: u64, count: Count, size: u8, places: Count) {
  var rng = random.new(seed)
  words = 11 + Int(size) % 140
  values = List.filled_by(count, _ => any_integer(edit rng, words))
  factor = any_integer(edit rng, words)
  var fractions = column_of(List.filled(count, Integer.from_int(1).shl(290)), 300)
  fractions.set_fractions(
    column_of(values, (words + 1) * word_bits),
    words_of(factor),
    words,
    places,
  )

  for i, value in values {
    fraction = fractions.to_integer(i)
    error = value.mul(factor).shr((words - places) * word_bits).sub(fraction).add_int(2)
    expect error.bit_and(Integer.from_int(1).shl(places * word_bits).add_int(-1)).magnitude
        .bit_length()
      <= 2
    expect fraction.magnitude.bit_length() <= places * word_bits
  }
}

test "a ledger ends as if each product were made at once" (seed: u64, count: Count) {
  var rng = random.new(seed)
  var direct = column_of(List.filled_by(count, _ => any_integer(edit rng, 3)), 500)
  var ledger = Ledger([direct], count), weights = Matrix(count)
  for _ in 0..12 {
    limit = 1 << rng.below(24)
    for at in 0..count * count {
      weights.at(at / count, at % count) = F64(rng.below(2 * limit) - limit)
    }

    expect direct.multiply(weights) and ledger.multiply(weights)
  }

  expect ledger.settle()
  for i in 0..count {
    expect ledger.columns[0].to_integer(i) == direct.to_integer(i)
  }
}
