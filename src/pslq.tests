import random
import ./samples { decimal, exact, integers, is_same_relation, plant, random_integer }

type Count = Int where 2 <= it <= 7
type Digits = Int where 1 <= it <= 12

fn cancels(coefficients: [Integer], values: [Interval]) -> Bool {
  var sum = Integer.from_int(0), slack = Integer.from_int(0)
  for i, value in values {
    sum = sum.add(coefficients[i].mul(value.center))
    slack = slack.add(coefficients[i].abs().mul(value.radius.to_integer()))
  }

  // The search allows itself 1% for rounding.
  sum.abs().mul_int(100).compare(slack.mul_int(101)) <= 0
}

test "a planted relation is found" (seed: u64, count: Count, digits: Digits) {
  planted = plant(seed, count, digits, count * digits + 12)
  found = search(planted.values)
  expect is_same_relation(found.coefficients, planted.coefficients)

  // The reach mustn't rule out a relation that's there.
  expect found.reach <= F64(digits) + F64(count).sqrt().log10()
}

test "a relation is found among numbers of very different sizes" (seed: u64, count: Count) {
  planted = plant(seed, count, 3, 40, spread: 150)
  expect is_same_relation(search(planted.values).coefficients, planted.coefficients)
}

test "a long combination that cancels by chance doesn't end the search" {
  planted = plant(1, 7, 3, 40, spread: 150)
  expect is_same_relation(search(planted.values).coefficients, planted.coefficients)
}

test "unrelated numbers use up their digits, and no more" (seed: u64, count: Count) {
  var rng = random.new(seed)
  values = List.filled_by(count, _ => decimal(random_integer(edit rng, 60), 60))
  found = search(values)
  expect cancels(found.coefficients, values)
  expect (found.reach - 60.0 / F64(count)).abs() < 3.0
}

test "whole numbers cancel exactly" (seed: u64, count: Count, digits: Digits) {
  var rng = random.new(seed)
  values = List.filled_by(count, _ => {
    Interval { ..exact(1, 0), center: random_integer(edit rng, 1 + rng.below(digits * 8)) }
  })

  expect cancels(search(values).coefficients, values)
}

test "a relation that's plain from the start" {
  expect is_same_relation(search([exact(5, 3), exact(-5, 3)]).coefficients, integers([1, 1]))
  expect is_same_relation(search([exact(6, 0), exact(10, 0)]).coefficients, integers([5, -3]))
  faint = decimal(Integer.from_int(0), 3)
  expect is_same_relation(search([exact(1, 3), faint]).coefficients, integers([0, 1]))
}
