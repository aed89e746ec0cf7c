// Small relations are usually found by the search's first batch. That batch reads only the top two
// words of each entry of H, and one combination shows that it has succeeded. So it can be tried for
// far less than it takes to build H and apply the batch to it.
part of pslq

import ./wide { Wide }

const radix = F64(1 << word_bits)

// Returns what `search` does, if that takes it just one batch.
pub fn search_briefly(values: [Interval]) -> Ending? {
  require values.size >= 2, values.all(value => value.places == values[0].places)

  order = by_magnitude(values)
  (n, last) = (values.size, values.size - 1)
  value_bits = values[order[last]].center.magnitude.bit_length()

  // Otherwise H's own rounding would show in its top two words.
  if value_bits < 64 or values[order[0]].center.magnitude.bit_length() < value_bits - 40 {
    return none
  }

  finest = resolution(values, value_bits)
  input_noise = order.map(i => noise_of_input(values[i], finest))
  last_y = words_log2(values[order[last]].center)
  if is_within(last_y, input_noise[last]) { return none }

  var batch = Batch.new(n)
  x = order.map(i => Wide.from_integer(values[i].center, value_bits))
  load_first_h(edit batch, x, input_noise.map(noise => (noise - last_y).exp2()))
  if not batch.run() { return none }

  coefficients = batch.combination(last)
  noise = noise_of_sum(input_noise, k => words_log2(coefficients[k]))
  if not is_within(value_log2(coefficients, values, order), noise) { return none }

  largest_diagonal = batch.largest_diagonal.log2() + F64(word_bits)
  previous_y = value_log2(batch.combination(last - 1), values, order)
  Ending(Candidate(coefficients, order, previous_y - noise), largest_diagonal)
}

// This is `first_h`. Its extra precision lets it give the floats that the words would, apart from
// the last bit of about one entry in 2^44.
simd fn load_first_h(edit batch: Batch, x: [Wide], noise: [F64]) {
  last = x.size - 1
  var diagonal = List.filled(last, 0.0), column_factors = copy x[..last]
  var later_squares = x[last].mul(x[last])
  for j in reverse 0..last {
    squares = later_squares.add(x[j].mul(x[j]))
    inverse_length = squares.mul(later_squares).inverse_sqrt()
    diagonal[j] = as_loaded(later_squares.mul(inverse_length))
    column_factors[j] = x[j].mul(inverse_length).neg()
    later_squares = squares
  }

  for i in 0..x.size {
    batch.load_row(i, noise[i], j => {
      if j < i {
        as_loaded(column_factors[j].mul(x[i]))
      } else if j == i {
        diagonal[j]
      } else {
        0.0
      }
    })
  }
}

// Rounds an entry of H to its top two words, and those to a float, as `plan_batch` would.
inline fn as_loaded(entry: Wide) -> F64 {
  var high = entry.high, low = entry.low, scale = 1.0 / radix
  while high.abs() < 0.5 {
    (high, low, scale) = (high * radix, low * radix, scale / radix)
  }

  whole = high.round_half_even()
  carry = ((high - whole) + low).round_half_even()
  below_top = (high - whole - carry) * radix + (low * radix).round_half_even()
  ((whole + carry) + below_top / radix) * scale
}

fn value_log2(coefficients: [Integer], values: [Interval], order: [Int]) -> F64 {
  var sum = Integer.from_int(0)
  for k, coefficient in coefficients {
    if not coefficient.is_zero() { sum = sum.add(coefficient.mul(values[order[k]].center)) }
  }

  words_log2(sum)
}

// Returns the log2 of a number, rounded as it would be in a word array.
fn words_log2(value: Integer) -> F64 {
  if value.is_zero() { return -F64.infinity() }
  Number.from_integer(value, value.magnitude.bit_length() / word_bits + 2).log2()
}
