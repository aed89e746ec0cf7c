// Relations that can be rewritten in terms of each other, but never lost or invented. Only this
// module can change the rows, and each of its steps is proved to keep what follows from them.
import big { Integer }

// Each row has a coefficient for every number.
pub type Span {
  pub readonly rows: List<List<Integer>>,
  pub readonly width: Size,
  pub readonly given: ProofOnly<List<List<Integer>>>,
}
  claim every row in @rows { row.size == @width }
  claim say_the_same(@rows, @given, @width)

// The sum of a relation's first `count` terms, if the numbers have these values.
spec fn total(row: [Integer], values: [Integer], count: Int) -> Int {
  if count <= 0 or count > row.size or count > values.size { return 0 }
  total(row, values, count - 1) + row[count - 1].value() * values[count - 1].value()
}

spec fn all_hold(rows: [List<Integer>], values: [Integer]) -> Bool {
  every i in 0..rows.size { total(rows[i], values, values.size) == 0 }
}

// There are as many relations in each list, and just the same values satisfy them. So each list
// follows from the other.
pub spec fn say_the_same(a: [List<Integer>], b: [List<Integer>], width: Int) -> Bool {
  a.size == b.size and every values: [Integer] {
    if values.size == width { all_hold(a, values) == all_hold(b, values) }
  }
}

pub spec fn Span.has_origin_of(self, other: Span) -> Bool {
  @given == other.given and @width == other.width
}

pub fn Span.new(take rows: List<List<Integer>>, width: Size) -> Span {
  require every row in rows { row.size == width }
  claim result.given == old rows and result.width == width

  Span { given: proof_only(rows), rows, width }
}

pub fn Span.swap(edit self, i: Int, k: Int) {
  spec before = @rows
  @rows.swap(i, k)
  prove every values: [Integer] { all_hold(@rows, values) == all_hold(before, values) }
}

// Takes a multiple of one row from another.
pub fn Span.subtract(edit self, target: Int, multiple: Integer, source: Int) {
  require target != source

  spec before = @rows
  @rows[target] = minus_multiple(@rows[target], multiple, @rows[source])
  prove every values: [Integer] {
    if values.size == @width { all_hold(@rows, values) == all_hold(before, values) }
  } by {
    totals_add(before[target], @rows[target], 1, before[source], multiple.value(), values, @width)
  }
}

// Divides a row by a common factor of its coefficients.
pub fn Span.divide(edit self, target: Int, divisor: Integer) {
  require not divisor.is_zero()

  spec before = @rows
  @rows[target] = @rows[target].map(each => exact_quotient(each, divisor))
  prove every values: [Integer] {
    if values.size == @width { all_hold(@rows, values) == all_hold(before, values) }
  } by {
    totals_add(before[target], @rows[target], divisor.value(), before[target], 0, values, @width)
  }
}

pub fn minus_multiple(row: [Integer], multiple: Integer, other: [Integer]) -> List<Integer> {
  require row.size == other.size
  claim result.size == row.size
  claim every i in 0..row.size {
    result[i].value() == row[i].value() - multiple.value() * other[i].value()
  }

  List.filled_by(row.size, i => if other[i].is_zero() {
    row[i]
  } else {
    row[i].sub(other[i].mul(multiple))
  })
}

pub fn exact_quotient(number: Integer, divisor: Integer) -> Integer {
  claim result.value() * divisor.value() == number.value()

  division = number.div_rem_truncated(divisor) else panic("the divisor isn't zero")
  if not division.remainder.is_zero() { panic("the division is exact") }
  division.quotient
}

proof fn totals_add(
  sum: [Integer],
  a: [Integer],
  p: Int,
  b: [Integer],
  q: Int,
  values: [Integer],
  count: Int,
) {
  require sum.size == values.size,
    a.size == values.size,
    b.size == values.size,
    0 <= count <= values.size
  require every i in 0..sum.size { sum[i].value() == p * a[i].value() + q * b[i].value() }
  claim total(sum, values, count) == p * total(a, values, count) + q * total(b, values, count)

  if count > 0 { totals_add(sum, a, p, b, q, values, count - 1) }
}
