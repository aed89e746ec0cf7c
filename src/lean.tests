import ./plain_pslq
import ./samples { exact, is_same_relation, plant, unrelated }

type Count = Int where 2 <= it <= 18

// The planted relation makes one number larger than the rest by this many digits.
type Digits = Int where 1 <= it <= 12

test "the lean search finds the plain search's relation" (seed: u64, count: Count, digits: Digits) {
  values = plant(seed, count, digits, count * (digits + 2) + 20).values
  found = search(values) else panic("no relation")
  plain = plain_pslq.search(values).candidate
  expect is_same_relation(found.coefficients, plain.coefficients)
  expect found.drop > 6.0 and plain.drop > 6.0
}

test "the lean search finds nothing among unrelated numbers" (seed: u64, count: Count) {
  expect search(unrelated(seed, count, 60)) is none
}

test "the lean search gives up on whole numbers, which have no uncertainty to stop at" {
  expect search([exact(6, 0), exact(10, 0)]) is none
}

test "the lean search relates two numbers of very different sizes" {
  planted = plant(0, 2, 8, 40)
  found = search(planted.values) else panic("no relation")
  expect is_same_relation(found.coefficients, planted.coefficients)
}
