import ./interval { Interval, log2 }
import ./plain_pslq
import ./samples { plant, unrelated }

type Count = Int where 2 <= it <= 18

// Returns the bound for decimals that are each within one unit of the same place.
fn bound_for(values: [Interval]) -> Bound? {
  sorted = values.sorted_by(value => -log2(value.center.magnitude))
  first = sorted[0].center
  var bound = Bound(first.magnitude.bit_length() - 1 - (values.size.isqrt() + 1).bit_width())
  for value in sorted[1..] {
    if not bound.add(bound.ratio(value.center, first), true) { return none }
  }

  bound
}

fn norm(coefficients: [Integer]) -> F64 {
  coefficients.sum(each => (each.to_float() else panic("it's small")).powi(2)).sqrt().log2()
}

test "the bound is just below the coincidence that a search ends with" (seed: u64, count: Count) {
  values = unrelated(seed, count, 60)
  bound = bound_for(values) else panic("there's no relation")
  found = norm(plain_pslq.search(values).candidate.coefficients)
  expect found - 12.0 / F64(count) - 3.0 < bound.least_norm() <= found
  expect bound.least_norm() <= bound.least_norm_but_one()
  expect bound.unevenness() is some((largest, last)) and last <= largest < 1.0 + 24.0 / F64(count)
}

test "the bound never passes a relation" (seed: u64, count: Count, places: u8) {
  planted = plant(seed, count, 3, 10 + Int(places) % 90)
  if bound_for(planted.values) is some(bound) {
    expect bound.least_norm() <= norm(planted.coefficients)
  }
}

test "one relation is set aside, and the rest are bounded" (seed: u64, count: Count) {
  planted = plant(seed, count, 2, 8 * count + 20)
  bound = bound_for(planted.values + unrelated(seed +% 1, 2, 8 * count + 20))
    else panic("there's only one relation")
  expect bound.least_norm() == 0.0 and bound.unevenness() is none
  expect bound.least_norm_but_one() > 15.0
}

test "a second relation ends the bound" (seed: u64, count: Count) {
  expect bound_for(plant(seed, count, 1, 200).values + plant(seed +% 1, 3, 1, 200).values) is none
}

test "rounding errors don't build up over thousands of rounds" {
  bound = bound_for(unrelated(1, 10, 9000)) else panic("there's no relation")
  expect bound.least_norm().is_near(9000.0 * F64(10).log2() / 10.0, 3.0)
}
