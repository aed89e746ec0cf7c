import random
import ./plain_pslq
import ./samples {
  decimal, dot, exact, integers, is_same_relation, plant, plant_dense, random_integer, rank,
}

type Count = Int where 2 <= it <= 7
type LargeCount = Int where 2 <= it <= 20
type Digits = Int where 1 <= it <= 12

fn cancels(coefficients: [Integer], values: [Interval]) -> Bool {
  var sum = Integer.from_int(0), slack = Integer.from_int(0)
  for i, value in values {
    sum = sum.add(coefficients[i].mul(value.center))
    slack = slack.add(coefficients[i].abs().mul(value.radius.to_integer()))
  }

  // The search allows itself 1% for rounding.
  sum.abs().mul_int(100).compare(slack.mul_int(101)) <= 0
}

test "a planted relation is found" (seed: u64, count: Count, digits: Digits) {
  planted = plant(seed, count, digits, count * digits + 12)
  found = search(planted.values)
  expect is_same_relation(found.candidate.coefficients, planted.coefficients)

  // The reach mustn't rule out a relation that's there.
  expect found.reach <= F64(digits) + F64(count).sqrt().log10()
}

test "a relation is found among numbers of very different sizes" (seed: u64, count: Count) {
  planted = plant(seed, count, 3, 40, spread: 150)
  expect is_same_relation(search(planted.values).candidate.coefficients, planted.coefficients)
}

test "a long combination that cancels by chance doesn't end the search" {
  planted = plant(1, 7, 3, 40, spread: 150)
  expect is_same_relation(search(planted.values).candidate.coefficients, planted.coefficients)
}

test "unrelated numbers use up their digits, and no more" (seed: u64, count: Count) {
  var rng = random.new(seed)
  values = List.filled_by(count, _ => decimal(random_integer(edit rng, 60), 60))
  found = search(values)
  expect cancels(found.candidate.coefficients, values)
  expect (found.reach - 60.0 / F64(count)).abs() < 3.0
}

test "whole numbers cancel exactly" (seed: u64, count: Count, digits: Digits) {
  var rng = random.new(seed)
  values = List.filled_by(count, _ => {
    Interval { ..exact(1, 0), center: random_integer(edit rng, 1 + rng.below(digits * 8)) }
  })

  expect cancels(search(values).candidate.coefficients, values)
}

test "a relation that's plain from the start is found" {
  expect is_same_relation(search([exact(5, 3), exact(-5, 3)]).candidate.coefficients, integers([
    1, 1,
  ]))
  expect is_same_relation(search([exact(6, 0), exact(10, 0)]).candidate.coefficients, integers([
    5, -3,
  ]))
  faint = decimal(Integer.from_int(0), 3)
  expect is_same_relation(search([exact(1, 3), faint]).candidate.coefficients, integers([0, 1]))
}

fn start(values: [Interval]) -> Search {
  Search.new(values.sorted_by(value => interval.log2(value.center.magnitude)))
}

fn Search.coefficients(self, row: Int) -> List<Integer> {
  @combinations[row][..@h.size].map(entry => entry.to_integer())
}

test "batches find what plain iterations do" (seed: u64, count: Count, digits: Digits) {
  var batched = start(plant(seed, count, digits, count * digits + 12).values)
  var plain = copy batched
  batched.run()
  while not plain.cancels(count - 1) { plain.iterate() }
  expect is_same_relation(batched.coefficients(count - 1), plain.coefficients(count - 1))
}

test "the words outlast the digits" (seed: u64, count: Count, spread: u8, has_exact: Bool) {
  var rng = random.new(seed)
  var values =
    List.filled_by(count, _ => decimal(random_integer(edit rng, 150 + rng.below(1 + spread)), 150))
  if has_exact { values[0] = exact(1, 150) }
  values.sort_by(value => interval.log2(value.center.magnitude))
  var state = Search.new(values)
  state.run()

  for row in 0..count {
    expect dot(state.coefficients(row), values.map(value => value.center))
      == state.y(row).to_integer()
  }

  // H's columns start out orthogonal to y. Their error has to stay 64 bits below what the smallest
  // change to an input would cause.
  y = List.filled_by(count, row => state.y(row).to_integer())
  allowed = F64(state.fraction_words * word_bits - 64) + (state.input_noise.min() else 0.0)
  for column in 0..count - 1 {
    expect interval.log2(dot(y, state.h.map(row => row[column].to_integer())).magnitude) < allowed
  }
}

// The plain version tries every relation among three whole numbers whose first two coefficients
// are at most 12.
test "the reach never passes the shortest relation" (a: u8, b: u8, c: u16) {
  x = [Int(a) + 1, Int(b) + 1, Int(c) % 300 + 1]
  found = search(x.map(value => exact(value, 0)))
  for p in 0..=12 {
    for q in -12..=12 {
      sum = p * x[0] + q * x[1]
      if (p, q) == (0, 0) or sum % x[2] != 0 { continue }
      r = sum / x[2]
      expect found.reach <= F64(p * p + q * q + r * r).sqrt().log10() + 1e-9
    }
  }
}

test "a relation among thirty numbers is found from 160 places" {
  planted = plant(7, 30, 4, 160)
  expect is_same_relation(search(planted.values).candidate.coefficients, planted.coefficients)
}

// The reach and the drop are floats from the last swap, so they only agree if every step did.
test "each step is the plain search's" (seed: u64, count: LargeCount, spread: u8, has_exact: Bool) {
  var values = plant(seed, count, 1 + Int(seed % 3), 30, spread: Int(spread) % 40).values
  if has_exact { values[0] = exact(1, 30) }
  expect search(values) == plain_pslq.search(values)
}

test "each step is the plain search's for whole numbers, whose entries of H often tie" (
  numbers: [i8; 11],
  count: u8,
) {
  values = numbers[..2 + Int(count) % 10].map(number => exact(Int(number) / 8 * 2 + 1, 0))
  expect search(values) == plain_pslq.search(values)
}

test "each step is the plain search's for numbers of very different sizes" (
  seed: u64,
  count: Count,
) {
  values = plant(seed, count, 3, 40, spread: 400).values
  expect search(values) == plain_pslq.search(values)
}

test "a brief search finds just what the plain one does" (
  seed: u64,
  count: LargeCount,
  has_exact: Bool,
) {
  var rng = random.new(seed)
  var values = List.filled_by(count, _ => decimal(random_integer(edit rng, 25 + rng.below(8)), 30))
  if has_exact { values[0] = exact(1, 30) }

  // Several small relations compete to be first.
  for i in 1..count {
    sum = values[rng.below(i)].center.add(values[rng.below(i)].center.mul_int(1 + rng.below(3)))
    if rng.below(3) == 0 and not sum.is_zero() { values[i].center = sum }
  }

  if search_briefly(values) is some(found) { expect found == plain_pslq.search(values) }
}

test "a brief search finds a small relation, and gives up on a large one" (seed: u64) {
  small = plant(seed, 4, 1, 40)
  expect search_briefly(small.values) == plain_pslq.search(small.values)
  expect search_briefly(plant(seed, 4, 8, 40).values) is none
}

test "the opening rounds H as its words do" (seed: u64, bits: u8) {
  var rng = random.new(seed)
  entry = random_integer(edit rng, 70).shr(Int(bits) % 100)
  unit = 5 * word_bits - 47
  words = Number.from_integer(entry.shl(47), 8).to_float(6)
  expect as_loaded(Wide.from_integer(entry, unit)) == words
}

test "searching onward finds every planted relation first" (
  seed: u64,
  extra: Count,
  relations: Count,
  digits: Digits,
) {
  count = relations + extra
  planted = plant_dense(seed, count, relations, digits, count * (digits + 2) + 20)
  found = search_onward(planted.values).map(candidate => candidate.coefficients)
  known = rank(planted.relations)
  expect found.size >= known and rank(found) == found.size
  expect rank(found[..known] + planted.relations) == known
}

test "searching onward among whole numbers finds all but one" (numbers: [i16; 7], count: Count) {
  values = numbers[..count].map(number => exact(Int(number) * 2 + 1, 0))
  found = search_onward(values).map(candidate => candidate.coefficients)
  expect rank(found) == count - 1 and found.all(each => cancels(each, values))
}

test "a coarse search starts from a basis that has the known relations" (
  seed: u64,
  extra: Count,
  relations: Count,
  digits: Digits,
) {
  var rng = random.new(seed)
  count = relations + extra
  known =
    List.filled_by(relations, _ => List.filled_by(count, _ => random_integer(edit rng, digits)))
  if rank(known) < relations { return }
  basis = basis_starting_with(known, count)
  expect samples.volume(basis) == Integer.from_int(1)
  expect rank(basis[..relations] + known) == relations
}
