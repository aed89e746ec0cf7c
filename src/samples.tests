// Numbers for tests to search among, and the tests' own arithmetic for checking what's found. That
// is kept apart from the program's, so that one slip can't change both.
import big { Integer, Nat }
import random
import ./finding { Finding }
import ./input { Constant }
import ./interval { Interval, power_of_ten }
import ./subject { Subject, withhold }

pub fn integers(numbers: [Int]) -> List<Integer> { numbers.map(n => Integer.from_int(n)) }

pub fn parsed(digits: Str) -> Interval { interval.parse(digits) else panic("not a decimal") }

pub fn decimal(units: Integer, places: Size) -> Interval {
  Interval { center: units, radius: Nat.from_u64(1), places }
}

pub fn exact(value: Int, places: Size) -> Interval {
  Interval { center: power_of_ten(places).mul_int(value), radius: Nat.zero(), places }
}

// Divides, and rounds to the nearest whole number.
pub fn quotient(number: Integer, divisor: Integer) -> Integer {
  number.div_rounded(divisor, :half_even) else panic("the divisor is zero")
}

// Rounds a decimal to fewer places.
pub fn rounded(x: Interval, places: Size) -> Interval {
  decimal(quotient(x.center, power_of_ten(x.places - places)), places)
}

// Multiplies a number's digits, and leaves its uncertainty as it is.
pub fn scaled(x: Interval, factor: Int) -> Interval {
  Interval { ..x, center: x.center.mul_int(factor) }
}

// Writes a decimal or a whole number as a user would.
pub fn written(x: Interval) -> Text {
  sign = if x.center.negative { "-" } else { "" }
  digits = x.center.magnitude.decimal().pad_start(x.places + 1, '0')
  (whole, fraction) = (digits[..digits.size - x.places], digits[digits.size - x.places..])
  if x.is_exact() { "{sign}{whole}" } else { "{sign}{whole}.{fraction}" }
}

pub fn named(name: Str, x: Interval) -> Constant {
  constant = input.parse("{name} = {written(x)}")[0]
  expect constant.value == x
  constant
}

// Names the numbers x1, x2 and so on, and withholds this many digits of each, or else a fifth.
pub fn subjects_of(values: [Interval], withheld: Int? = none) -> List<Subject> {
  List.filled_by(values.size, i => withhold(named("x{i + 1}", values[i]), withheld))
}

// Returns the coefficients of x1, x2 and so on, in each relation that's shown.
pub fn rows_shown(findings: [Finding], count: Size) -> List<List<Integer>> {
  findings.filter_map(finding => {
    :linear(relation, _) = finding else return none
    List.filled_by(count, i => {
      relation.terms.first_where(term => term.constant.name == "x{i + 1}")?.coefficient
        else Integer.from_int(0)
    })
  })
}

// Returns a whole number of exactly this many random digits, and either sign.
pub fn random_integer(edit rng: random.Rng, digits: Int) -> Integer {
  var value = Integer.from_int(1 + rng.below(9))
  for _ in 1..digits { value = value.mul_int(10).add_int(rng.below(10)) }
  if rng.below(2) == 0 { value } else { value.neg() }
}

pub fn unrelated(seed: u64, count: Int, places: Size) -> List<Interval> {
  var rng = random.new(seed)
  List.filled_by(count, _ => decimal(random_integer(edit rng, places), places))
}

// Returns sums of small multiples of a few random decimals, which have many small relations.
pub fn much_related(seed: u64, count: Int, rank: Int, places: Size) -> List<Interval> {
  var rng = random.new(seed)
  truths = List.filled_by(rank, _ => random_integer(edit rng, places + 5).abs())
  List.filled_by(count, i => {
    var sum = truths[i % rank]
    for truth in truths { sum = sum.add(truth.mul_int(rng.below(3))) }
    decimal(quotient(sum, power_of_ten(5)), places)
  })
}

pub data Planted { values: List<Interval>, coefficients: List<Integer> }

// Returns `count` random decimals whose true values have just one small relation. Its last
// coefficient is 1, and the others have `coefficient_digits` digits. Each of those others' values
// has up to `spread` digits before its point.
pub fn plant(
  seed: u64,
  count: Int,
  coefficient_digits: Int,
  places: Size,
  spread: Int = 0,
) -> Planted {
  var rng = random.new(seed)
  hidden = coefficient_digits + 10
  var truths = List.filled_by(count - 1, _ => {
    random_integer(edit rng, places + hidden + rng.below(spread + 1))
  })

  var coefficients = List.filled_by(count - 1, _ => random_integer(edit rng, coefficient_digits))
  var last = Integer.from_int(0)
  for i, truth in truths { last = last.sub(truth.mul(coefficients[i])) }
  truths.push(last)
  coefficients.push(Integer.from_int(1))
  values = truths.map(truth => decimal(quotient(truth, power_of_ten(hidden)), places))

  Planted { values, coefficients }
}

pub data PlantedMany { values: List<Interval>, relations: List<List<Integer>> }

// Returns `count` decimals whose true values satisfy `relations` random relations, in each of which
// every coefficient has this many digits.
pub fn plant_dense(
  seed: u64,
  count: Int,
  relations: Int,
  digits: Int,
  places: Size,
) -> PlantedMany {
  var rng = random.new(seed)
  rows =
    List.filled_by(relations, _ => List.filled_by(count, _ => random_integer(edit rng, digits)))

  // A random vector, with its part along each relation taken out exactly.
  var truths = List.filled_by(count, _ => random_integer(edit rng, places + 20))
  var orthogonal = List<List<Integer>>()
  for row in rows {
    var rest = copy row
    for other in orthogonal { rest = without_part_along(rest, other) }
    truths = without_part_along(truths, rest)
    orthogonal.push(rest)
  }

  largest = truths.max_by(truth => truth.magnitude.bit_length()) else panic("no numbers")

  // Dividing by the largest alone would make that exactly one.
  scale = random_integer(edit rng, places + 10)
  values = truths.map(truth => {
    decimal(quotient(truth.mul(scale), largest.mul(power_of_ten(10))), places)
  })

  // Small relations can force a number to be zero, and the reader refuses that.
  if values.any(value => value.may_be_zero()) {
    return plant_dense(u64(rng.below(1 << 62)), count, relations, digits, places)
  }

  PlantedMany { values, relations: rows }
}

pub fn dot(a: [Integer], b: [Integer]) -> Integer {
  var sum = Integer.from_int(0)
  for i, each in a { sum = sum.add(each.mul(b[i])) }
  sum
}

// Returns a multiple of the part of a vector that's at right angles to another.
fn without_part_along(vector: [Integer], other: [Integer]) -> List<Integer> {
  (along, square) = (dot(vector, other), dot(other, other))
  if square.is_zero() { return copy vector }
  rest = List.filled_by(vector.size, i => vector[i].mul(square).sub(other[i].mul(along)))
  var common = Nat.zero()
  for each in rest { common = common.gcd(each.magnitude) }
  divisor = common.to_integer()
  rest.map(each => each.div_rem_floor(divisor)?.quotient else each)
}

// Returns how many of the rows are independent.
pub fn rank(rows: [List<Integer>]) -> Int {
  var orthogonal = List<List<Integer>>()
  for row in rows {
    var rest = copy row
    for other in orthogonal { rest = without_part_along(rest, other) }
    if rest.any(each => not each.is_zero()) { orthogonal.push(rest) }
  }

  orthogonal.size
}

// Returns the determinant of the rows' dot products, by Bareiss's elimination. It's the square of
// the volume that they span, which adding one to another doesn't change.
pub fn volume(rows: [List<Integer>]) -> Integer {
  var dots = rows.map(a => rows.map(b => dot(a, b))), pivot = Integer.from_int(1)
  for k in 0..rows.size {
    for i in k + 1..rows.size {
      for j in k + 1..rows.size {
        minor = dots[i][j].mul(dots[k][k]).sub(dots[i][k].mul(dots[k][j]))
        dots[i][j] = (minor.div_rem_floor(pivot) else panic("the rows are independent")).quotient
      }
    }

    pivot = dots[k][k]
  }

  pivot
}

// Says whether whole multiples of these independent rows make up every whole-number row that
// follows from them. That's so just if their largest minors have no common factor.
pub fn is_complete(rows: [List<Integer>]) -> Bool {
  first = rows.first() else return true
  var common = Nat.zero()
  for chosen in 0..1 << first.size {
    columns = List.filled_by(first.size, i => i).filter(i => (chosen >> i) & 1 == 1)
    if columns.size != rows.size { continue }
    minor = rows.map(row => columns.map(i => row[i]))
    if rank(minor) == rows.size { common = common.gcd(volume(minor).magnitude) }
    if common.to_u64() == 1 { return true }
  }

  false
}

// Returns a root of a polynomial, by bisection. The first coefficient has to be positive, and the
// polynomial negative just above zero, or at some power of two.
pub fn positive_root(coefficients: [Integer], places: Size) -> Interval {
  one = power_of_ten(places)
  var scaled = List<Integer>(), scale = Integer.from_int(1), bits = 0
  for each in coefficients {
    scaled.push(each.mul(scale))
    scale = scale.mul(one)
    bits = max(bits, each.magnitude.bit_length())
  }

  var low = Integer.from_int(0)
  for bit in reverse 0..one.magnitude.bit_length() + bits + 1 {
    middle = low.add(Integer.from_int(1).shl(bit))
    var total = Integer.from_int(0)
    for each in scaled { total = total.mul(middle).add(each) }
    if total.negative { low = middle }
  }

  decimal(low, places)
}

pub fn is_same_relation(a: [Integer], b: [Integer]) -> Bool { a == b or a == b.map(c => c.neg()) }
