// The exact check that stands between the search and the user. The search may propose anything,
// but only this module can make a LinearRelation or a PolynomialRelation.
import big { Integer, Nat, power }
import ./input { Constant }
import ./interval { Interval, power_of_ten }

pub data Term { coefficient: Integer, constant: Constant }

// Terms whose sum is zero for some choice of values that the digits allow.
pub type LinearRelation { pub readonly terms: List<Term>, places: Size }
  claim every term in @terms { term.constant.value.places <= @places }
  claim can_cancel(@terms, @places)
  claim have_no_common_factor(@terms.map(term => term.coefficient))

// A polynomial that has a root among the values that the digits allow. The coefficient of the
// highest power comes first.
pub type PolynomialRelation {
  pub readonly coefficients: List<Integer>,
  pub readonly root: Constant,
}
  claim crosses_zero(@coefficients, @root.value)
  claim have_no_common_factor(@coefficients)

// The ends of an interval, in units of its last place.
spec fn low_end(x: Interval) -> Int { x.center.value() - x.radius.value() }
spec fn high_end(x: Interval) -> Int { x.center.value() + x.radius.value() }

// The least and the most that a term can be, in units of 10^-places.
spec fn least(term: Term, places: Int) -> Int {
  x = term.constant.value
  weight = term.coefficient.value() * power(10, places - x.places)
  min(weight * low_end(x), weight * high_end(x))
}

spec fn most(term: Term, places: Int) -> Int {
  x = term.constant.value
  weight = term.coefficient.value() * power(10, places - x.places)
  max(weight * low_end(x), weight * high_end(x))
}

spec fn can_cancel(terms: [Term], places: Int) -> Bool {
  terms.sum(term => least(term, places)) <= 0 <= terms.sum(term => most(term, places))
}

// The polynomial's value at numerator / denominator, times denominator^degree to make it whole.
spec fn scaled_value(coefficients: [Integer], numerator: Int, denominator: Int) -> Int {
  last = coefficients.last() else return 0
  degree = coefficients.size - 1
  scaled_value(coefficients[..degree], numerator, denominator) * numerator
    + last.value() * power(denominator, degree)
}

// A polynomial that is zero at an end of an interval, or changes sign across it, has a root there.
spec fn crosses_zero(coefficients: [Integer], x: Interval) -> Bool {
  at_low = scaled_value(coefficients, low_end(x), power(10, x.places))
  at_high = scaled_value(coefficients, high_end(x), power(10, x.places))
  at_low <= 0 <= at_high or at_high <= 0 <= at_low
}

spec fn divides(divisor: Nat, number: Nat) -> Bool {
  divisor.value() > 0 and number.value() % divisor.value() == 0
}

spec fn divides_all(divisor: Nat, numbers: [Integer]) -> Bool {
  divisor.value() > 0 and every number in numbers { divides(divisor, number.magnitude) }
}

// Every number divides zero, so this also says that they aren't all zero. The divisor is a Nat
// because an Int would only cover factors of up to 64 bits.
spec fn have_no_common_factor(numbers: [Integer]) -> Bool {
  every divisor: Nat {
    if divisor.value() > 1 { not divides_all(divisor, numbers) }
  }
}

pub fn linear(take terms: List<Term>) -> LinearRelation? {
  claim (result is not none)
    == (can_cancel(old terms, finest_places(old terms))
      and have_no_common_factor((old terms).map(term => term.coefficient)))
  claim if result is some(relation) { relation.terms == old terms }

  places = finest_places(terms)
  if not cancels(terms, places) { return none }
  if not are_coprime(terms.map(term => term.coefficient)) { return none }
  LinearRelation { terms, places }
}

pub fn polynomial(take coefficients: List<Integer>, root: Constant) -> PolynomialRelation? {
  claim (result is not none)
    == (crosses_zero(old coefficients, root.value) and have_no_common_factor(old coefficients))
  claim if result is some(relation) {
    relation.coefficients == old coefficients and relation.root == root
  }

  if not has_root(coefficients, root.value) or not are_coprime(coefficients) { return none }
  PolynomialRelation { coefficients, root }
}

pub fn has_root(coefficients: [Integer], x: Interval) -> Bool {
  claim result == crosses_zero(coefficients, x)

  radius = x.radius.to_integer()
  denominator = power_of_ten(x.places)
  at_low = evaluate(coefficients, x.center.sub(radius), denominator)
  at_high = evaluate(coefficients, x.center.add(radius), denominator)
  at_low.is_zero() or at_low.sign() != at_high.sign()
}

fn finest_places(terms: [Term]) -> Size {
  claim every term in terms { term.constant.value.places <= result }

  terms.map(term => term.constant.value.places).max() else 0
}

fn cancels(terms: [Term], places: Size) -> Bool {
  require every term in terms { term.constant.value.places <= places }
  claim result == can_cancel(terms, places)

  var sum = Integer.from_int(0), slack = Integer.from_int(0)
  for at, term in terms {
    invariant sum.value() - slack.value() == terms[..at].sum(each => least(each, places))
    invariant sum.value() + slack.value() == terms[..at].sum(each => most(each, places))

    (middle, spread) = term.range(places)
    sum = sum.add(middle)
    slack = slack.add(spread)
  }

  sum.abs().compare(slack) <= 0
}

// Returns the middle of a term's values, and how far they reach to each side.
fn Term.range(self, places: Size) -> (Integer, Integer) {
  require @constant.value.places <= places
  claim result.0.value() - result.1.value() == least(self, places)
  claim result.0.value() + result.1.value() == most(self, places)

  x = @constant.value
  weight = @coefficient.mul(power_of_ten(places - x.places))
  (weight.mul(x.center), weight.abs().mul(x.radius.to_integer()))
}

fn evaluate(coefficients: [Integer], numerator: Integer, denominator: Integer) -> Integer {
  claim result.value() == scaled_value(coefficients, numerator.value(), denominator.value())

  var total = Integer.from_int(0), scale = Integer.from_int(1)
  for at, coefficient in coefficients {
    invariant scale.value() == power(denominator.value(), at)

    // This is Horner's rule: the total is the value of the coefficients so far.
    invariant total.value()
      == scaled_value(coefficients[..at], numerator.value(), denominator.value())

    total = total.mul(numerator).add(coefficient.mul(scale))
    scale = scale.mul(denominator)
  }

  total
}

fn are_coprime(numbers: [Integer]) -> Bool {
  claim result == have_no_common_factor(numbers)

  var common = Nat.zero()
  for at, number in numbers {
    invariant every divisor: Nat {
      divides(divisor, common) == divides_all(divisor, numbers[..at])
    }

    common = gcd(common, number.magnitude)
  }

  prove if common.value() == 0 { divides_all(Nat.from_u64(2), numbers) }
  common.compare(Nat.from_u64(1)) == 0
}

// This is Euclid's algorithm. The library's gcd has no claim that a proof could use.
fn gcd(take first: Nat, second: Nat) -> Nat {
  claim every divisor: Nat {
    divides(divisor, result) == (divides(divisor, old first) and divides(divisor, second))
  }

  var a = first, b = second
  loop {
    invariant every divisor: Nat {
      (divides(divisor, a) and divides(divisor, b))
        == (divides(divisor, old first) and divides(divisor, second))
    }

    division = a.div_rem(b) else return a
    prove every divisor: Nat {
      if divides(divisor, b) { divides(divisor, division.remainder) == divides(divisor, a) }
    }

    (a, b) = (b, division.remainder)
  }
}
