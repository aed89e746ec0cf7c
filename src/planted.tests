// Plants small relations among numbers with plenty of digits, and expects each to be found. The
// answers are known in advance, so these see a miss that the tuned and plain searches share.
import big { Integer }
import random
import ./discover { Finding }
import ./interval { Interval }
import ./samples { integers, named, positive_root, random_integer }
import ./subject { withhold }

fn polynomial_of(x: Interval) -> Finding {
  discover.polynomial_relation(withhold(named("x", x), none), 12)
}

// Says whether the finding is this polynomial, or a factor of it.
fn is_factor(finding: Finding, planted: [Integer]) -> Bool {
  :polynomial(relation, _) = finding else return false
  factor = relation.coefficients
  if factor.size > planted.size { return false }
  var rest = copy planted
  for at in 0..=planted.size - factor.size {
    quotient = (rest[at].div_rem_floor(factor[0]) else return false).quotient
    for k, each in factor { rest[at + k] = rest[at + k].sub(quotient.mul(each)) }
  }

  rest.all(each => each.is_zero())
}

// All but the dense ones have roots with unusually close approximations of a lower degree.
type Shape = dense | uneven | sparse | near_one
type Degree = Int where 2 <= it <= 12

// The first coefficient is positive and the last negative, so that there's a positive root.
fn any_polynomial(edit rng: random.Rng, shape: Shape, degree: Degree) -> List<Integer> {
  digits = 1 + rng.below(50 / (degree + 1))
  large = random_integer(edit rng, digits)
  var coefficients = match shape {
    :dense => List.filled_by(degree + 1, _ => random_integer(edit rng, digits))
    :uneven => List.filled_by(degree + 1, _ => random_integer(edit rng, 1 + rng.below(digits)))
    :sparse => {
      middle = 1 + rng.below(degree - 1)
      List.filled_by(degree + 1, k => {
        if k == middle { large } else { Integer.from_int(Int(k % degree == 0)) }
      })
    }
    :near_one => [large.abs().add_int(1)] + integers(List.filled(degree - 1, 0)) + [large]
  }

  coefficients[0] = coefficients[0].abs()
  coefficients[degree] = coefficients[degree].abs().neg()
  coefficients
}

test "a planted polynomial is found" (seed: u64, shape: Shape, degree: Degree) {
  set_time_limit(120s)
  var rng = random.new(seed)
  planted = any_polynomial(edit rng, shape, degree)
  var x = positive_root(planted, 190 + rng.below(40))
  expect is_factor(polynomial_of(x), planted)

  x.center = x.center.neg()
  mirrored = List.filled_by(planted.size, k => planted[k].mul_int(1 - k % 2 * 2))
  expect is_factor(polynomial_of(x), mirrored)
}

// The first is 1766319049 + 226153980*sqrt(61). The second has huge terms in its continued
// fraction.
test "a near miss at a lower degree doesn't hide the polynomial" {
  cases: List<(List<Int>, Size)> = [
    ([1, -3_532_638_098, 1], 200),
    ([1, 0, -8, -10], 210),
    ([1, 0, 0, 476_908_928, -1], 220),
    ([1, -184, 0, 0, 0, 0, 0, 0, 0, 0, 0, -1], 203),
  ]

  for (coefficients, places) in cases {
    x = positive_root(integers(coefficients), places)
    subject = withhold(named("x", x), none)
    expect discover.polynomial_relation(subject, coefficients.size - 2) is :near_miss(..)
    for degree in [coefficients.size - 1, 12] {
      expect is_factor(discover.polynomial_relation(subject, degree), integers(coefficients))
    }
  }
}
