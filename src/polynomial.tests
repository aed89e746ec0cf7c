import big { Integer }
import random
import ./interval { Interval, power_of_ten }
import ./plain_pslq
import ./samples {
  decimal, integers, named, parsed, positive_root, random_integer, scaled, unrelated,
}
import ./subject { withhold }

fn find_polynomial(x: Interval, max_degree: Int) -> Finding {
  polynomial_relation(withhold(named("x", x), none), max_degree)
}

// Returns sqrt(n) / 10^shift, with this many places.
fn root(n: Int, shift: Int, places: Size) -> Interval {
  decimal(power_of_ten(2 * (places - shift)).mul_int(n).magnitude.sqrt().to_integer(), places)
}

fn coefficients_of(finding: Finding) -> List<Integer>? {
  if finding is :polynomial(relation, _) { relation.coefficients } else { none }
}

test "the polynomial of lowest degree is found" {
  expect coefficients_of(find_polynomial(root(2, 0, 50), 8)) == integers([1, 0, -2])
  expect coefficients_of(find_polynomial(parsed("-1.618033988749895"), 8)) == integers([1, 1, -1])
  expect coefficients_of(find_polynomial(parsed("0.375000000000000"), 8)) == integers([8, -3])
  expect coefficients_of(find_polynomial(parsed("-17"), 8)) == integers([1, 17])

  sum = decimal(root(2, 0, 60).center.add(root(3, 0, 60).center).add_int(1), 60)
  expect coefficients_of(find_polynomial(sum, 8)) == integers([1, 0, -10, 0, 1])
  expect find_polynomial(sum, 3) is :no_polynomial("x", 3, _)
}

test "the polynomials of very large and very small roots are found" {
  [one, zero, two] = integers([1, 0, 2]) else panic("three numbers")
  huge = power_of_ten(40)
  expect coefficients_of(find_polynomial(root(2, 20, 170), 3)) == [huge.shr(1), zero, one.neg()]
  expect coefficients_of(find_polynomial(root(2, -20, 130), 3)) == [one, zero, huge.mul(two).neg()]
}

test "a wrong withheld digit refutes a polynomial" {
  x = root(2, 0, 50)
  expect find_polynomial(decimal(x.center.add_int(each(-1, 2, 100_000)), 50), 8) is :near_miss(..)
}

test "a random number shows no polynomial, however few its digits" {
  for seed in 0..300 {
    x = Interval { ..unrelated(u64(seed), 1, 2 + seed / 10)[0], places: seed % 35 }
    expect find_polynomial(x, 4) is :no_polynomial(..)
  }
}

test "the degree stops rising when the digits can't support it" {
  expect find_polynomial(parsed("3.14159265"), 1_000_000) is :no_polynomial("x", 9, 0)
}

test "a power of a polynomial that's merely small isn't a near miss" {
  // (x - 1)^2 cancels to the last digit, but the searched digits already show that x isn't 1.
  x = decimal(power_of_ten(60).add(unrelated(1, 1, 30)[0].center), 60)
  expect find_polynomial(x, 4) is :no_polynomial("x", 4, _)
}

// This is `polynomial_relation` without its tuning: it searches every degree in full.
fn plain_polynomial(subject: Subject, max_degree: Int) -> Finding {
  name = subject.constant.name
  var degree = 1, near_miss: Finding? = none
  loop {
    seen = Searched.of_powers(subject, degree)
    ending = plain_pslq.propose(seen.values)
    candidate = ending.candidate
    coefficients = candidate.coefficients
    if judge_polynomial(candidate, subject.constant, seen) is some(finding) { return finding }
    if evidence.striking_fit(coefficients, candidate.drop, seen.values) is some(digits)
        and confirm.has_root(coefficients, subject.seen) {
      if near_miss is none { near_miss = :near_miss([name], digits, coefficients) }
    }

    if degree == max_degree or degree >= subject.constant.value.significant_digits() {
      return near_miss else :no_polynomial(name, degree, digits_covered(ending))
    }

    degree += 1
  }
}

// Returns a root of a random polynomial. Its coefficients have `digits` digits.
fn random_root(edit rng: random.Rng, degree: Int, digits: Int, places: Size) -> Interval {
  var coefficients = List.filled_by(degree + 1, _ => random_integer(edit rng, digits).abs())
  coefficients[degree] = coefficients[degree].neg()
  x = positive_root(coefficients, places)
  scaled(x, 1 - 2 * rng.below(2))
}

// The sizes run from far too few digits to plenty, and some have a wrong withheld digit. The seeds
// are fixed, because chance makes the plain search see a near miss about once in a million degrees.
test "shortcuts don't change what's said of a polynomial" {
  set_time_limit(120s)
  for seed in 0..150 {
    var rng = random.new(u64(seed))
    (degree, places) = (1 + rng.below(7), 30 + rng.below(60))
    var x = random_root(edit rng, degree, 1 + rng.below(places / (degree + 1)), places)
    if seed % 4 == 0 {
      x.center = x.center.add(power_of_ten(1 + rng.below(places / 5)))
    }

    if seed % 7 == 0 { x.places += rng.below(7) - 3 }
    subject = withhold(named("x", x), none)
    expect polynomial_relation(subject, 6) == plain_polynomial(subject, 6)
  }
}

test "shortcuts don't change a polynomial's reach, wherever it is between two counts of digits" {
  for places in 100..140 {
    subject = withhold(named("x", unrelated(1, 1, places)[0]), none)
    expect polynomial_relation(subject, 9) == plain_polynomial(subject, 9)
  }
}

test "a polynomial that only the withheld digits could reveal isn't found" (seed: u64) {
  var rng = random.new(seed)
  x = named("x", random_root(edit rng, 3, 12, 150))
  expect polynomial_relation(withhold(x, 30), 3).is_relation()
  expect not polynomial_relation(withhold(x, 125), 3).is_relation()
}

// Comparing with the untuned program found these.
test "shortcuts don't change a tiny or large root's reach, or a near miss at the edge of it" {
  x = parsed(
    each(
      "0.0000013634658568287975315505348983417389913826542506983095293582994825192387948892553338692261589914",
      "0.0002624517590004641263951343765163759130601855538815039724966529769123132649411229952838707227832988",
      "99292.873556586485189738907857827139095758755728391804651850643382984074642899783086042095523246511355393255282860577071233576",
      "-94.85480870885510868115019325427039591434353064635184821365319152767603311616361538925581877486160477889199789809701332367081797825588756489324633887363353143216548566089370846804053305092812321019787789",
    )
  )

  subject = withhold(named("x", x), none)
  degree = each(9, 12)
  expect polynomial_relation(subject, degree) == plain_polynomial(subject, degree)
}
