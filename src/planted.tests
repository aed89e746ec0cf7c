// Plants small relations among numbers with plenty of digits, and expects each to be found. The
// answers are known in advance, so these see a miss that the tuned and plain searches share.
import big { Integer }
import random
import ./linear { linear_relations }
import ./finding { Finding }
import ./input
import ./interval { Interval, power_of_ten }
import ./polynomial { polynomial_relation }
import ./samples {
  decimal, integers, is_same_relation, much_related, named, parsed, plant_dense, positive_root,
  quotient, random_integer, rank, rounded, rows_shown, subjects_of, unrelated, written,
}
import ./subject { withhold }

fn polynomial_of(x: Interval) -> Finding { polynomial_relation(withhold(named("x", x), none), 12) }

// Says whether the finding is this polynomial, or a factor of it.
fn is_factor(finding: Finding, planted: [Integer]) -> Bool {
  :polynomial(relation, _) = finding else return false
  factor = relation.coefficients
  if factor.size > planted.size { return false }
  var rest = copy planted
  for at in 0..=planted.size - factor.size {
    multiple = (rest[at].div_rem_floor(factor[0]) else return false).quotient
    for k, each in factor { rest[at + k] = rest[at + k].sub(multiple.mul(each)) }
  }

  rest.all(each => each.is_zero())
}

// All but the dense ones have roots with unusually close approximations of a lower degree.
type Shape = dense | uneven | sparse | near_one
type Degree = Int where 2 <= it <= 12

// The first coefficient is positive and the last negative, so that there's a positive root.
fn any_polynomial(edit rng: random.Rng, shape: Shape, degree: Degree) -> List<Integer> {
  digits = 1 + rng.below(50 / (degree + 1))
  large = random_integer(edit rng, digits)
  var coefficients = match shape {
    :dense => List.filled_by(degree + 1, _ => random_integer(edit rng, digits))
    :uneven => List.filled_by(degree + 1, _ => random_integer(edit rng, 1 + rng.below(digits)))
    :sparse => {
      middle = 1 + rng.below(degree - 1)
      List.filled_by(degree + 1, k => {
        if k == middle { large } else { Integer.from_int(Int(k % degree == 0)) }
      })
    }
    :near_one => [large.abs().add_int(1)] + integers(List.filled(degree - 1, 0)) + [large]
  }

  coefficients[0] = coefficients[0].abs()
  coefficients[degree] = coefficients[degree].abs().neg()
  coefficients
}

test "a planted polynomial is found" (seed: u64, shape: Shape, degree: Degree) {
  set_time_limit(120s)
  var rng = random.new(seed)
  planted = any_polynomial(edit rng, shape, degree)
  var x = positive_root(planted, 190 + rng.below(40))
  expect is_factor(polynomial_of(x), planted)

  x.center = x.center.neg()
  mirrored = List.filled_by(planted.size, k => planted[k].mul_int(1 - k % 2 * 2))
  expect is_factor(polynomial_of(x), mirrored)
}

// The first is 1766319049 + 226153980*sqrt(61). The second has huge terms in its continued
// fraction.
test "a near miss at a lower degree doesn't hide the polynomial" {
  cases: List<(List<Int>, Size)> = [
    ([1, -3_532_638_098, 1], 200),
    ([1, 0, -8, -10], 210),
    ([1, 0, 0, 476_908_928, -1], 220),
    ([1, -184, 0, 0, 0, 0, 0, 0, 0, 0, 0, -1], 203),
  ]

  for (coefficients, places) in cases {
    x = positive_root(integers(coefficients), places)
    subject = withhold(named("x", x), none)
    expect polynomial_relation(subject, coefficients.size - 2) is :near_miss(..)
    for degree in [coefficients.size - 1, 12] {
      expect is_factor(polynomial_relation(subject, degree), integers(coefficients))
    }
  }
}

// Expects the relations shown to be independent, and to account for just the planted ones, which
// are among the first numbers. A report of finding nothing more mustn't be among related numbers.
fn expect_all_found(values: [Interval], planted: [List<Integer>]) {
  findings = linear_relations(subjects_of(values))
  shown = rows_shown(findings, values.size)
  known = planted.map(row => row + integers(List.filled(values.size - row.size, 0)))
  expect shown.size == rank(known) and rank(shown) == shown.size
  expect rank(shown + known) == shown.size

  if findings.last() is some(:no_relation(among, _)) {
    outside = known.map(
      row => List.filled_by(row.size, i => row[i].mul_int(Int(not among.has("x{i + 1}"))))
    )
    expect rank(outside) == shown.size
  }
}

test "five dense relations among twenty numbers of 200 places are all found" {
  planted = plant_dense(u64(each(0..10)), 20, 5, 3, 200)
  expect_all_found(planted.values, planted.relations)
}

test "a short copy of one number doesn't stop dense relations from being found" {
  planted = plant_dense(1, 20, 5, 3, 200)
  short = parsed(written(planted.values[0])[..30])
  rows = planted.relations.map(row => row + integers([0]))
  same = integers([1] + List.filled(19, 0) + [-1])
  expect_all_found(planted.values + [short], rows + [same])
}

type Few = Int where 1 <= it <= 6

// An unrelated number, which may differ from the rest in its length or its size.
type Stranger = alike | short | long | one | tiny | tiny_and_short | huge

fn Stranger.value(self, seed: u64, places: Size) -> Interval {
  (digits, own_places) = match self {
    :one => return parsed("1")
    :alike => (places, places)
    :short => (6, 6)
    :long => (3 * places, 3 * places)
    :tiny => (places, places + places / 3)
    :tiny_and_short => (places / 8, 3 * places / 4)
    :huge => (places + places / 3, places)
  }

  Interval { ..unrelated(~seed, 1, digits)[0], places: own_places }
}

test "several dense relations are all found" (
  seed: u64,
  relations: Few,
  extra: Few,
  digits: Few,
  stranger: Stranger,
) {
  set_time_limit(120s)

  // The search sees over half as many digits again as the coefficients have.
  count = relations + extra + 1
  places = 2 * (count + 1) * digits + 15
  planted = plant_dense(seed, count, relations, digits, places)
  expect_all_found(planted.values + [stranger.value(seed, places)], planted.relations)
}

// Reads the decimals with this exponent after each.
fn relations_at(values: [Interval], exponent: Int, withheld: Int?) -> List<Finding> {
  lines = List.filled_by(values.size, i => "x{i + 1} = {written(values[i])}e{exponent}")
  linear_relations(input.parse(lines.join("\n")).map(each => withhold(each, withheld)))
}

test "a short stranger doesn't hide a relation, however large the numbers are" (
  seed: u64,
  extra: Few,
  digits: Few,
  length: Few,
  exponent: u8,
) {
  set_time_limit(120s)
  planted = plant_dense(seed, extra + 1, 1, digits, 2 * (extra + 2) * digits + 25)
  values = planted.values + unrelated(~seed, 1, 2 + length)
  shown = rows_shown(relations_at(values, Int(exponent), none), values.size)
  expect shown.size == 1 and rank(shown + [planted.relations[0] + integers([0])]) == 1
}

test "a short stranger doesn't hide a small relation among large whole numbers" (
  seed: u64,
  extra: Few,
  digits: Few,
  length: Few,
) {
  set_time_limit(120s)
  var rng = random.new(seed)
  size = 2 * (extra + 2) * digits + 25
  wholes = List.filled_by(extra, _ => random_integer(edit rng, size))
  planted = wholes.map(_ => random_integer(edit rng, digits))
  short = "{written(unrelated(~seed, 1, 2 + length)[0])}e{size}"
  numbers = (wholes + [samples.dot(planted, wholes)]).map(each => "{each}") + [short]
  constants = input.parse(List.filled_by(numbers.size, i => "x{i + 1} = {numbers[i]}").join("\n"))
  shown = rows_shown(linear_relations(constants.map(each => withhold(each, none))), extra + 2)
  expect rank(shown + [planted + integers([-1, 0])]) == shown.size
}

// A coincidence matches one withheld digit often enough, so its drop has to be judged fairly.
test "a second look shows no coincidence, even with just one digit withheld" {
  set_time_limit(120s)
  for seed in 0..280 {
    (relations, stranger) = (2 + seed % 4, Stranger.all[seed % Stranger.all.size])
    planted = plant_dense(u64(seed), 7, relations, 4, 60)
    values = planted.values + [stranger.value(u64(seed), 60)]
    known = planted.relations.map(row => row + integers([0]))
    expect rank(rows_shown(linear_relations(subjects_of(values, 1)), 8) + known) == relations
  }
}

// A combination with the huge number in it cancels by chance after the first relation.
test "a huge number doesn't end the second look" {
  planted = plant_dense(0, 14, 5, 8, 200)
  expect_all_found(planted.values + [Stranger.huge.value(1, 200)], planted.relations)
}

// Returns the same digits, with the point moved left by up to three times their count.
fn shrunk(x: Interval, by: u8) -> Interval {
  Interval { ..x, places: x.places + 3 * x.places * by / 255 }
}

// There are two related groups and a stranger, each of its own size.
fn expect_groups_found(seed: u64, relations: Few, digits: Few, shrinks: [u8; 3]) {
  count = relations + 2
  places = 2 * (count + 4) * digits + 15
  (first, second) =
    (plant_dense(seed, count, relations, digits, places), plant_dense(~seed, 3, 1, digits, places))
  values = first.values.map(x => shrunk(x, shrinks[0]))
    + second.values.map(x => shrunk(x, shrinks[1]))
    + [shrunk(unrelated(seed ^ 1, 1, places)[0], shrinks[2])]
  expect_all_found(
    values,
    first.relations + second.relations.map(row => integers(List.filled(count, 0)) + row),
  )
}

test "relations are found however the numbers differ in size" (
  seed: u64,
  relations: Few,
  digits: Few,
  shrinks: [u8; 3],
) {
  set_time_limit(120s)
  expect_groups_found(seed, relations, digits, shrinks)
}

// The groups are close enough in size to be searched together, and have few digits withheld, so
// their relations combine in many ways that fit.
test "no false relation is shown beside a stranger that's far smaller" {
  set_time_limit(480s)
  for seed in 0..300 {
    var rng = random.new(u64(seed))
    shrinks = [u8(rng.below(40)), u8(rng.below(40)), u8(80 + rng.below(176))]
    expect_groups_found(u64(seed), 1 + seed % 6, 2 + seed / 6 % 2, shrinks)
  }
}

// A large number, two smaller ones and three combinations of them. With none to spare, the smaller
// have just the digits that README.md calls plenty.
fn expect_found_withholding(seed: u64, gap: Int, withheld: Int, spare: Int, exponent: Int) {
  var rng = random.new(seed)
  places = 21 + withheld + spare
  truths = [gap, 0, 0].map(lead => random_integer(edit rng, places + lead + 5))
  var sums = copy truths, planted = List<List<Integer>>()
  for k in 0..3 {
    weights = [1, 1 - k % 2, 1 - k % 2].map(is_used => random_integer(edit rng, 1).mul_int(is_used))
    divisor = random_integer(edit rng, 1)
    sums.push(quotient(samples.dot(weights, truths), divisor))
    planted.push(weights + List.filled_by(3, i => divisor.mul_int(-Int(i == k))))
  }

  values = sums.map(sum => decimal(quotient(sum, power_of_ten(5)), places))
  shown = rows_shown(relations_at(values, exponent, withheld), 6)
  expect shown.size == 3 and rank(shown + planted) == 3
}

test "relations are found however few digits are withheld" (
  seed: u64,
  gap: u8,
  withheld: Few,
  spare: u8,
  exponent: i8,
) {
  set_time_limit(120s)
  expect_found_withholding(seed, Int(gap) % 24, withheld, Int(spare) % 30, exponent)
}

// At these gaps, the search now and then meets two relations at once.
test "with few digits withheld, a relation is found though the search drops to it from another" {
  set_time_limit(120s)
  for seed in 0..200 {
    expect_found_withholding(u64(seed), 9 + seed % 2, 1 + seed % 3, 10 * (seed / 4 % 3), 0)
  }
}

test "a missed relation is beyond the reach, whatever a stranger's size" (
  seed: u64,
  extra: Few,
  digits: Few,
  shrink: u8,
) {
  places = 20 + 3 * digits
  values = plant_dense(seed, extra + 1, 1, 8, places).values
  stranger = shrunk(unrelated(~seed, 1, places)[0], shrink)
  if linear_relations(subjects_of(values + [stranger])) is [:no_relation(_, reach), ..] {
    expect reach <= 8
  }
}

// Each number is a small combination of a few random ones, so any of them can be done without.
test "a wrong withheld digit loses only the relations that need its number" (
  seed: u64,
  extra: Few,
  independent: Few,
  which: u8,
  place: u8,
) {
  var values = much_related(seed, independent + extra + 1, independent, 200)
  wrong = Int(which) % values.size
  others = values[..wrong] + values[wrong + 1..]
  expected = rows_shown(linear_relations(subjects_of(others)), others.size)
    .map(row => { row[..wrong] + integers([0]) + row[wrong..] })

  values[wrong].center = values[wrong].center.add(power_of_ten(10 + Int(place) % 28))
  shown = rows_shown(linear_relations(subjects_of(values)), values.size)
  expect expected.size >= extra and shown.size == expected.size
  expect rank(shown) == shown.size and rank(shown + expected) == shown.size
}

type Three = Int where 1 <= it <= 3

// Returns a small combination of the numbers, which is off by one part in 10^gap.
fn nearly_combination(edit rng: random.Rng, values: [Interval], gap: Int) -> Interval {
  places = values[0].places
  var center = values[rng.below(values.size)].center
  if rng.below(2) == 0 {
    center = samples.dot(values.map(_ => random_integer(edit rng, 1)), values.map(x => x.center))
  }

  decimal(center.add(random_integer(edit rng, places - gap)), places)
}

// The gaps run from too wide to matter to well below the shorter numbers' last place.
test "relations are found beside numbers that nearly cancel" (
  seed: u64,
  relations: Three,
  digits: Three,
  pairs: Three,
  gaps: [u8; 3],
  longer: u8,
) {
  set_time_limit(120s)
  var rng = random.new(seed ^ 1)
  count = relations + 2
  places = 2 * (count + 3 + pairs) * digits + 15
  planted = plant_dense(seed, count, relations, digits, places)
  long = unrelated(~seed, 3, places + Int(longer))
  near = List.filled_by(pairs, k => {
    nearly_combination(edit rng, long, 1 + Int(gaps[k]) * (4 * long[0].places / 5 - 5) / 256)
  })

  expect_all_found(planted.values + long + near, planted.relations)
}

// Where the short number can't tell the two apart, either may be shown, but not both.
test "a short number is recognized, though one of its terms is nearly equal to another number" (
  seed: u64,
  digits: Three,
  is_second: Bool,
  offset: Few,
) {
  set_time_limit(120s)
  var rng = random.new(seed ^ 1)
  places = 10 * digits + 20
  for gap in places / 2 + offset - 1..places + 10 by 6 {
    var long = unrelated(seed, 3, 200)
    long.push(decimal(long[2].center.add(random_integer(edit rng, 200 - gap)), 200))
    var planted = long.map(_ => random_integer(edit rng, digits))
    planted[2 + Int(is_second)] = Integer.from_int(0)
    sum = samples.dot(planted, long.map(x => x.center))
    short = rounded(decimal(sum, 200), places)

    [row] = rows_shown(linear_relations(subjects_of(long + [short])), 5)
      else panic("not just one relation, with a gap of {gap}")
    expect is_same_relation(
      [row[0], row[1], row[2].add(row[3]), row[4]],
      [planted[0], planted[1], planted[2].add(planted[3]), Integer.from_int(-1)],
    )
    expect gap >= places - digits - 2 or row[2 + Int(is_second)].is_zero()
  }
}

test "a near miss is reported beside numbers that nearly cancel" (seed: u64, gap: u8) {
  var rng = random.new(seed ^ 1)
  var values = plant_dense(seed, 3, 1, 1, 50).values
  values[0].center = values[0].center.add(power_of_ten(5))
  long = unrelated(~seed, 2, 200)
  found = linear_relations(
    subjects_of(values + long + [nearly_combination(edit rng, long, 45 + Int(gap) / 4)])
  )
  expect found.first() is some(:near_miss(names, _, _)) and names == ["x1", "x2", "x3"]
}

// A short number can be as small as the gap in a pair, or in a longer combination. Or it can be
// that close to another number: one of the pair, or a stranger.
type Nearness = tiny_by_pair | tiny_by_combination | near_pair | near_stranger

// Returns two numbers, a third that nearly cancels them and then the short one. What's near has
// this many digits of its own. They're random, unless they're the given fraction of the gap.
fn beside_gap(seed: u64, nearness: Nearness, digits: Int, fraction: (Int, Int)?) -> List<Interval> {
  var rng = random.new(seed)
  zeros = 3 + rng.below(20)
  [a, b] = unrelated(~seed, 2, 70).map(x => x.center) else panic("two numbers")
  gap = random_integer(edit rng, 70 - zeros)
  third = if nearness is :tiny_by_combination { a.mul_int(3).sub(b.mul_int(2)) } else { a }

  own = match fraction {
    some((top, bottom)) => quotient(gap.mul_int(top), Integer.from_int(bottom))
    none => random_integer(edit rng, 70 - zeros - rng.below(3))
  }

  short = match nearness {
    :tiny_by_pair | :tiny_by_combination => own
    :near_pair => a.add(own)
    :near_stranger => b.add(own)
  }

  dropped = own.magnitude.decimal().size - digits
  [a, b, third.add(gap)].map(units => decimal(units, 70))
    + [rounded(decimal(short, 70), 70 - dropped)]
}

// The seeds are fixed, because chance may pass about once in a million. slow/chance.py has more.
test "random digits get no relation and no near miss beside numbers that nearly cancel" {
  set_time_limit(120s)
  nearness = each(Nearness.all)
  for seed in 0..150 {
    values = beside_gap(u64(seed), nearness, 5 + seed % 6, none)
    expect linear_relations(subjects_of(values, 1 + seed / 6 % 2))
      .all(finding => finding is :no_relation(..))
  }
}

// The search comes to these last from a long combination that has nothing to do with them.
test "one gap isn't measured in another by chance, when each has as many digits as it hides" {
  values = each(
    "0.9894115602985651720091944 0.3709340636151109077629897002096742405847477 "
      + "0.3709340636168781257197416103583936089086751 0.9894115602967639906715541982905622460811049",
    "0.50096178365807437916618205 0.4223677932973316097787398834024834522037562 "
      + "0.4223677932973809445812721331623237325819669 0.5009617836579854628529464074068144155871294",
  )
    .words()
    .map(digits => parsed(digits))
  expect linear_relations(subjects_of(values, 1)).all(finding => finding is :no_relation(..))
}

type Numerator = Int where 1 <= it <= 99

// Four of the digits go on the fraction, and six on beating chance. A gap that hides only three
// digits needs a few more, as the numbers' ordinary coincidences then compete with it.
test "fifteen digits show a fraction of the gap between numbers that nearly cancel" (
  seed: u64,
  nearness: Nearness,
  top: Numerator,
  bottom: Numerator,
  withheld: Three,
) {
  [row] = rows_shown(
    linear_relations(subjects_of(beside_gap(seed, nearness, 15, (top, bottom)), withheld)),
    4,
  ) else panic("not just one relation")
  expect row[2].mul_int(bottom) == row[3].mul_int(-top)
}

// Each has little room to drop, as a combination nearly cancels just above its uncertainty. But
// that can't explain its other digits.
test "a relation isn't taken for chance because of a gap that it doesn't need" {
  (numbers, planted) = each(
    (
      "-1.734827534816293574976227445511717719446764957753930478144361855126 "
        + "3.504177134726508849883655913808723941756609938859816524271218178688 "
        + "-5.239005124981426859947834681548986983669311507250902523692003261288 -2.6392946180166",
      [32, -6, 0, -29],
    ),
    (
      "-6.22553826092393718970100450948130096189007546617699376438 "
        + "-1.77256836460936120946167149715573246084031899811000443799 "
        + "-13.3158117193612982614702195866219928152868347079118789373 142.1071549558248155527",
      [8, 7, 6, 1],
    ),
  )
  values = numbers.words().map(digits => parsed(digits))
  expect rows_shown(linear_relations(subjects_of(values, 1)), 4) == [integers(planted)]
}
