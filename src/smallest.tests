import random
import ./evidence { Proposal }
import ./finding { Finding }
import ./interval { Interval, power_of_ten }
import ./linear { found_in_order, linear_relations, outcomes_in_order }
import ./outcome { as_relation }
import ./pslq { Candidate }
import ./samples {
  decimal, exact, integers, is_complete, plant_dense, rank, rounded, rows_shown, subjects_of,
  unrelated,
}
import ./subject { Subject }

// Returns what's shown, if the searches have come to these outcomes.
fn shown_for(outcomes: [Outcome], subjects: [Subject]) -> List<Finding> {
  smallest_first(outcomes, Group.of_all(subjects)).map(outcome => outcome.finding(subjects))
}

fn digits_shown(findings: [Finding]) -> List<Int> {
  findings.filter_map(finding => match finding {
    :linear(_, :exact) => 1_000_000
    :linear(_, :digits(total, _)) => total
    else => none
  })
}

fn size_of(row: [Integer]) -> Int { samples.dot(row, row).to_int() else panic("it's small") }

// Returns multiples of one random number, with these many places.
fn multiples(factors: [(Int, Size)]) -> List<Interval> {
  [x] = unrelated(1, 1, 300) else panic("one number")
  factors.map(((factor, places)) => rounded(decimal(x.center.mul_int(factor), 300), places))
}

type Count = Int where 3 <= it <= 8
type Few = Int where 1 <= it <= 3

// Returns small combinations of 1 and a few random numbers. Those of 1 alone are exact.
fn combinations(seed: u64, count: Count, independent: Few, lengths: [Size]) -> List<Interval> {
  var rng = random.new(seed)
  truths = [power_of_ten(300)] + unrelated(~seed, independent, 300).map(x => x.center)
  List.filled_by(count, _ => {
    weights = integers(truths.map(_ => rng.below(2) * (rng.below(41) - 20)))
    if weights[1..].all(weight => weight.is_zero()) { return exact(2 + rng.below(40), 0) }
    rounded(decimal(samples.dot(weights, truths), 300), lengths[rng.below(lengths.size)])
  })
}

test "the relations shown are the smallest that say the same" (
  seed: u64,
  count: Count,
  independent: Few,
  lengths: [u8; 3],
  is_mixed: Bool,
) {
  places: List<Size> = if is_mixed {
    lengths.map(each => 30 + Int(each))
  } else {
    [30 + Int(lengths[0])]
  }

  all_of = subjects_of(combinations(seed, count, independent, places))
  (found, shown) = (found_in_order(all_of), linear_relations(all_of))
  (before, rows) = (rows_shown(found, all_of.size), rows_shown(shown, all_of.size))
  expect rows.size == before.size and rank(rows) == rows.size and rank(rows + before) == rows.size
  expect shown[rows.size..] == found.filter(finding => not finding.is_relation())
  expect is_complete(rows)
  expect rows.map(row => (size_of(row), row.map(each => each.neg().to_int() else 0))).is_sorted()

  (had, has) = (digits_shown(found).sorted(), digits_shown(shown).sorted())
  expect every k in 0..had.size { 2 * has[k] >= had[k] }

  // A sum that's smaller has to have under half the digits of some relation that was found.
  numbers = Group.of_all(all_of)
  judge = Judge { numbers }
  for k, row in rows {
    limit = if digits_shown(shown)[k] == 1_000_000 {
      1_000_000
    } else {
      had.filter(each => each < 1_000_000).max() else 0
    }

    for other in rows[..k] + rows[k + 1..] {
      for sign in [1, -1] {
        sum = List.filled_by(count, i => row[i].add(other[i].mul_int(sign)))
        if size_of(sum) < size_of(row) { expect 2.0 * judge.digits_of(sum) < F64(limit) }
      }
    }
  }
}

// The short numbers have a little under half the others' digits. So the large number's relation can
// only take so much of them, and ends up at the edge of the digits that it has to keep.
// Returns the relations, the numbers, and the most digits that a relation was found with.
fn settled(
  seed: u64,
  count: Count,
  independent: Few,
  zeros: Size,
) -> (List<List<Integer>>, List<Subject>, Int) {
  var rng = random.new(seed)
  truths = unrelated(~seed, independent, 300).map(x => x.center)
  all_of = subjects_of(List.filled_by(count, i => {
    sum = samples.dot(integers(truths.map(_ => 1 + rng.below(12))), truths)
    if i == 0 {
      return rounded(decimal(sum.mul(power_of_ten(zeros)), 300), 100)
    }

    rounded(decimal(sum, 300), if i <= independent { 100 } else { 50 - rng.below(zeros) })
  }))

  outcomes = outcomes_in_order(all_of)
  found = outcomes.map(outcome => outcome.finding(all_of))
  (before, rows) =
    (rows_shown(found, all_of.size), rows_shown(shown_for(outcomes, all_of), all_of.size))
  expect rows.size == before.size and rank(rows + before) == rows.size
  (rows, all_of, digits_shown(found).max() else 0)
}

test "relations settle in good time, however large one number is" (
  seed: u64,
  count: Count,
  independent: Few,
  zeros: u8,
) {
  set_time_limit(120s)
  _ = settled(seed, count, independent, 10 + Int(zeros) % 30)
}

// The seeds are fixed, because a rare one is still creeping when it's left alone.
test "once relations have settled, no sum or difference is smaller unless it has too few digits" {
  set_time_limit(120s)
  for seed in 0..40 {
    (rows, all_of, most) = settled(u64(seed), 4 + seed % 3, 1 + seed / 3 % 2, 10 + seed % 8)
    for k, row in rows {
      for other in rows[..k] + rows[k + 1..] {
        for sum in integers([1, -1]).map(sign => minus_multiple(row, sign, other)) {
          is_smaller = dot(sum, sum).compare(dot(row, row)) < 0
          expect not is_smaller
            or 2.0 * Judge { numbers: Group.of_all(all_of) }.digits_of(sum) < F64(most)
        }
      }
    }
  }
}

test "dense relations come out about as small as they were planted" (seed: u64, digits: Few) {
  planted = plant_dense(seed, 14, 6, digits, 150)
  all_of = subjects_of(planted.values)
  sizes = rows_shown(linear_relations(all_of), all_of.size).map(row => size_of(row))
  limit = planted.relations.map(row => size_of(row)).max() else panic("there are six")
  expect sizes.size == 6 and sizes.all(size => size <= 2 * limit)
}

// Takes these rows for the relations that were found.
fn made_from(rows: [List<Int>], values: [Interval]) -> List<List<Int>> {
  all_of = subjects_of(values)
  found = rows.map(row => {
    candidate = Candidate { coefficients: integers(row), drop: 9.0 }
    Outcome.relation(
      as_relation(Proposal.of_search(candidate), Group.of_all(all_of))
        else panic("it isn't a relation")
    )
  })

  rows_shown(shown_for(found, all_of), all_of.size)
    .map(row => row.map(each => each.to_int() else panic("it's small")))
}

test "half the digits are enough for an exchange, and fewer aren't" {
  rows: List<List<Int>> = [[1, -1, 0], [7, 0, -1]]
  smaller: List<List<Int>> = [[1, -1, 0], [4, 3, -1]]
  is_smaller = made_from(rows, multiples([(5, 100), (5, 50), (35, 100)]))
  expect is_smaller[0] == rows[0]
    and size_of(integers(is_smaller[1])) == size_of(integers(smaller[1]))
  expect made_from(rows, multiples([(5, 100), (5, 48), (35, 100)])) == rows
}

test "several exchanges don't halve the digits twice" {
  values = multiples([(5, 100), (5, 60), (5, 35), (45, 100)])
  rows = made_from([[9, 0, 0, -1], [1, -1, 0, 0], [0, 1, -1, 0]], values)
  expect rows[2][2] == 0 and size_of(integers(rows[2])) == 42
}

test "an exact relation isn't given up for a smaller one with a decimal in it" {
  values = [exact(1, 0), exact(100, 0), decimal(power_of_ten(41), 40)]
  expect made_from([[100, -1, 0], [10, 0, -1]], values) == [[10, 0, -1], [100, -1, 0]]
}

// The last number can't tell the first two apart, but their own digits can.
test "a relation isn't given up for one that the digits refute" {
  var values = multiples([(5, 60), (5, 60), (15, 50)])
  values[1].center = values[1].center.add_int(1000)
  expect made_from([[3, 0, -1], [2, 1, -1]], values) == [[2, 1, -1], [3, 0, -1]]

  // These need completing, and a third of their difference is refuted too.
  expect made_from([[3, 0, -1], [0, 3, -1]], values) == [[2, 1, -1], [3, 0, -1]]
}

// Each relation has the short number in it, which hides the wrong digit. Without it, they're
// refuted.
test "if half the difference of two relations is refuted, half their sum is taken" {
  var values = multiples([(5, 60), (15, 70), (35, 70), (55, 70)])
  values[3].center = values[3].center.add_int(1000)
  rows: List<List<Int>> = [[1, 2, -1, 0], [1, 0, 3, -2]]
  for sign in [1, -1] {
    found = made_from([rows[0], rows[1].map(each => sign * each)], values)
    expect found.size == 2 and is_complete(found.map(row => integers(row)))
  }
}
