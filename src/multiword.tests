import sim
import tasks

// The words at which carries are likeliest to go wrong, and any other.
type Word = zero | one | minus_one | lowest | highest | other(Int)

fn integer(words: [Word]) -> Integer {
  var value = Integer.from_int(0)
  for word in words.first_items(8) {
    value = value.shl(word_bits).add_int(match word {
      :zero => 0
      :one => 1
      :minus_one => -1
      :lowest => -(1 << 55)
      :highest => (1 << 55) - 1
      :other(seed) => (seed *% 0x1e37_79b9_7f4a_7c15) >> 8
    })
  }

  value
}

fn number(words: [Word]) -> Number { Number.from_integer(integer(words), 30) }

fn Number.is_well_formed(self) -> Bool {
  @words.size == 30
    and @words.all(word => -(1 << 55) <= word < 1 << 55)
    and @words[@size..].all(word => word == 0)
    and @digits().last() != 0
}

test "conversion and negation are exact" (words: List<Word>) {
  var x = number(words)
  expect x.is_well_formed() and x.to_integer() == integer(words)
  x.negate()
  expect x.is_well_formed() and x.to_integer() == integer(words).neg()
}

test "a product agrees with big integers" (start: List<Word>, a: List<Word>, b: List<Word>, n: u8) {
  shift = Int(n) % 20 - 12
  var x = number(start)
  x.add_product(number(a).digits(), number(b).digits(), shift)
  expect x.is_well_formed()

  added = x.to_integer().sub(integer(start))
  product = integer(a).mul(integer(b))
  if shift >= 0 {
    expect added == product.shl(word_bits * shift)
  } else {
    error = added.shl(word_bits * -shift).sub(product)
    expect error.magnitude.bit_length() <= word_bits * -shift
  }
}

test "floats and logarithms agree with big integers" (words: List<Word>) {
  exact = integer(words).to_float() else panic("eight words fit in a float")
  expect (number(words).to_float(0) - exact).abs() <= exact.abs() * 1e-15
  expect if exact == 0.0 {
    number(words).log2() == -F64.infinity()
  } else {
    number(words).log2().is_near(exact.abs().log2(), 1e-9)
  }
}

test "rough quotients soon leave half the divisor" (dividend: List<Word>, by: List<Word>) {
  var x = number(dividend), rounds = 0
  divisor = number(by)
  if divisor.size == 0 { return }
  while x.rough_quotient(divisor) is some(multiplier) {
    x.add_product(divisor.digits(), [-multiplier.factor], multiplier.shift)
    rounds += 1
    expect rounds <= 20
  }

  expect x.to_integer().abs().mul_int(1000).compare(integer(by).abs().mul_int(502)) <= 0
}

test "a direction has length one, and the exact slope" (a: List<Word>, b: List<Word>) {
  if integer(a).is_zero() and integer(b).is_zero() { return }
  var cos = number([:one]), sin = number([:one])
  set_direction(number(a), number(b), 10, edit cos, edit sin)
  expect cos.to_float(10).hypot(sin.to_float(10)).is_near(1.0, 1e-14)
  cleared = integer(b).mul(cos.to_integer()).sub(integer(a).mul(sin.to_integer()))
  expect cleared.abs().compare(integer(a).abs().add(integer(b).abs())) <= 0
}

test "a number that outgrows its array panics, and doesn't wrap" {
  sim.allow_panics(1)
  expect tasks.isolated(() => Number.from_integer(integer([:highest, :one]), 2).size) returns 2
  expect tasks.isolated(() => Number.from_integer(integer([:one, :one, :one]), 2).size) fails _
}

test "a matrix product agrees with big integers" (entries: [[List<Word>; 2]; 3], seeds: [Int; 9]) {
  weights = seeds.map(seed => if seed.floor_mod(3) == 0 { seed >> 10 } else { seed % 5 })
  var rows = entries.map(row => row.map(words => number(words))), scratch = List.filled(90, 7)
  multiply_matrix(weights, edit rows, 0, edit scratch)
  for i in 0..3 {
    for column in 0..2 {
      var sum = Integer.from_int(0)
      for k in 0..3 {
        sum = sum.add(integer(entries[k][column]).mul_int(weights[i * 3 + k]))
      }

      expect rows[i][column].is_well_formed() and rows[i][column].to_integer() == sum
    }
  }
}

test "dropped words count as zero" {
  var rows: List<List<Number>> = [[number([:one, :highest])], [number([:lowest])]]
  var scratch = List.filled(60, 7)
  multiply_matrix([2, 1, 0, 1], edit rows, 1, edit scratch)
  expect rows[0][0].digits() == [0, 2] and rows[1][0].size == 0
}
