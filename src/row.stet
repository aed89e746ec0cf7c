// A row is a whole-number combination of some numbers, with a coefficient for each of them.
import big { Integer, Nat }
import ./interval { Interval, log2 }
import ./positions { positions_where }

pub type Row = List<Integer>

// Returns the positions of the numbers whose coefficients aren't zero.
pub fn involved_in(row: [Integer]) -> List<Int> { positions_where(row, each => not each.is_zero()) }

pub fn is_all_zero(row: [Integer]) -> Bool { row.all(each => each.is_zero()) }

// Makes the first coefficient that isn't zero positive.
pub fn with_first_positive(row: [Integer]) -> Row {
  first = row.first_where(each => not each.is_zero()) else panic("a candidate has a term")
  row.map(each => each.mul_int(first.sign()))
}

// About how many bits it takes to write a row. By this, 2*a is simpler than a + b.
pub fn length_of(row: [Integer]) -> F64 { row.sum(each => bits_to_write(each)) }

pub fn bits_to_write(coefficient: Integer) -> F64 {
  log2(coefficient.magnitude.shl(1).add(Nat.from_u64(1)))
}

// Returns the row's value. The numbers all have the same number of places.
pub fn sum_of(row: [Integer], values: [Interval]) -> Interval {
  var center = Integer.from_int(0), radius = Nat.zero()
  for i, value in values {
    center = center.add(row[i].mul(value.center))
    radius = radius.add(row[i].magnitude.mul(value.radius))
  }

  Interval { center, radius, places: values[0].places }
}

// Uses another row to take the number at this position out of a row. The result is in lowest terms.
pub fn without_number(row: [Integer], position: Int, other: [Integer]) -> Row {
  var rest = copy row
  cancel_number(edit rest, position, other)
  in_lowest_terms(rest)
}

// The same in place, and without dividing by a common factor.
pub fn cancel_number(edit row: Row, position: Int, other: [Integer]) {
  require not other[position].is_zero()

  if row[position].is_zero() { return }
  row = List.filled_by(row.size, i => row[i].mul(other[position]).sub(other[i].mul(row[position])))
}

pub fn in_lowest_terms(row: [Integer]) -> Row {
  var common = Nat.zero()
  for each in row { common = common.gcd(each.magnitude) }
  divisor = common.to_integer()
  row.map(each => each.div_rem_floor(divisor)?.quotient else each)
}
