import random
import ./interval { Interval, power_of_ten }
import ./plain_steps { plain_linear }
import ./samples {
  decimal, exact, is_same_relation, much_related, parsed, plant, scaled, subjects_of, unrelated,
}

type Count = Int where 2 <= it <= 6
type Places = Int where 2 <= it <= 40

// Returns what the searches find, with no coarse look, and before the relations are made smaller.
pub fn outcomes_in_order(subjects: [Subject]) -> List<Outcome> {
  search_all(Group.of_all(subjects), false).outcomes
}

pub fn found_in_order(subjects: [Subject]) -> List<Finding> {
  outcomes_in_order(subjects).map(outcome => outcome.finding(subjects))
}

// Describes each of the searches' findings in a few words, such as "3 x1, -1 x2".
fn outline(values: [Interval]) -> List<Text> {
  found_in_order(subjects_of(values)).map(finding => match finding {
    :linear(relation, _) =>
      relation.terms.map(term => "{term.coefficient} {term.constant.name}").join(", ")
    :polynomial(..) | :no_polynomial(..) | :formula(..) | :no_formula(..) =>
      panic("the search was linear")
    :near_miss(names, _, _) => "near miss: {names.join(" ")}"
    :no_relation(names, _) => "none: {names.join(" ")}"
  })
}

test "a planted relation is confirmed" (seed: u64, count: Count) {
  planted = plant(seed, count, 4, 60)
  [:linear(relation, :digits(total, withheld)), ..] =
    linear_relations(subjects_of(planted.values)) else panic("no relation")
  expect is_same_relation(relation.terms.map(term => term.coefficient), planted.coefficients)
  expect 58 <= total <= 60 and withheld == 12
}

test "a huge number keeps enough places for a relation with small ones" (seed: u64) {
  found = linear_relations(subjects_of(plant(seed, 5, 2, 60, spread: 300).values))
  expect found is [:linear(_, :digits(_, 12)), ..]
}

test "a wrong digit among those withheld refutes the relation" (seed: u64, count: Count) {
  var values = plant(seed, count, 2, 60).values
  values[0].center = values[0].center.add(power_of_ten(3))
  expect outline(values)[0].starts_with("near miss")
  expect linear_relations(subjects_of(values)).all(finding => finding is not :linear(..))
}

test "a wrong digit in one number doesn't hide a relation between two others" {
  [a] = unrelated(1, 1, 200) else panic("one number")
  wrong = decimal(a.center.add(power_of_ten(20)), 200)
  expect outline([scaled(a, 5), scaled(a, 35), wrong]) == ["near miss: x1 x3", "7 x1, -1 x2"]
}

test "several relations are each found" {
  [a, b, c] = unrelated(1, 3, 50) else panic("three numbers")
  expect outline([a, b, c, scaled(a, -3), scaled(b, 20)])
    == ["3 x1, 1 x4", "20 x2, -1 x5", "none: x1 x2 x3"]
  expect outline([parsed("6"), parsed("10"), a]) == ["5 x1, -3 x2", "none: x1 x3"]
}

test "a short number doesn't hide a relation among long ones" {
  [a, b] = unrelated(1, 2, 50) else panic("two numbers")
  found = outline([parsed(each("0.5", "0.15", "3.14", "0.731842")), a, b, scaled(a, 98_765)])
  expect found == ["none: x1 x2 x3 x4", "98765 x2, -1 x4", "none: x2 x3"]
}

test "a short, tiny number doesn't hide a relation that leaves it out" {
  digits = "0.64138465773057448098677 -0.16682688778851963523342 0.53387749118481170147252"
  values = "{digits} -0.00000000000000020".words().map(each => parsed(each))
  expect outline(values)[0] == "9 x1, 9 x2, -8 x3"
}

test "a coincidence between two tiny numbers doesn't hide a relation among long ones" {
  [a, b] = unrelated(1, 2, 50) else panic("two numbers")
  [c, d] = unrelated(2, 2, 6).map(x => Interval { ..x, places: 50 }) else panic("two numbers")
  expect outline([c, d, a, b, scaled(a, 98_765)]).has("98765 x3, -1 x5")
}

test "a number that's smaller than the others' uncertainty doesn't hide their relation" {
  places = each(30, 200)
  [a] = unrelated(1, 1, places) else panic("one number")
  tiny = Interval { ..unrelated(2, 1, places)[0], places: 2 * places }
  expect outline([a, scaled(a, 3), tiny]) == ["3 x1, -1 x2", "none: x1 x3"]
}

test "a tiny number isn't shown in a relation that it has no part in" {
  values = [
    "-0.0000000338959702679531857909620930371",
    "0.0000000818463672323747656903718831871",
    "0.233479168359657536995205376198",
    "0.207537038541917810662404778843",
    "0.0000000000000000000000000000000000000000000000000000262468175616048998512997071586",
  ].map(digits => parsed(digits))
  expect outline(values)[1..] == ["99 x1, 41 x2", "none: x1 x4 x5"]
}

// The first seven have three relations, and the next three have one.
test "a coincidence isn't shown for being added to large multiples of true relations" {
  large = """
    0.009687278481170473065152251407918559287 0.471639891730866392382291004894975468043
    -0.140526687306229140357522011731316735342 0.599767443152822269695269385430266956152
    -0.652241928898630597310707063319030712266 0.367334997989560870871164242890809403607
    -0.262428961403004574055282093525187199191
    """
  tiny = """
    0.0000000000000000000000000000000000410919792736976344136405917230318447527
    0.0000000000000000000000000000000000370766304366285281539308956936328135578
    0.0000000000000000000000000000000000911531471245400531632442069339032846984
    """
  strangers = "-0.778629449584929945404817235450139904081 "
    + "-0.{"0".repeat(103)}561966274594612238598422806542491368330"
  values = "{large} {tiny} {strangers}".words().map(digits => parsed(digits))
  expect linear_relations(subjects_of(values)).count(finding => finding.is_relation()) == 4
}

test "two huge numbers that nearly cancel don't make a coincidence look like a near miss" {
  [a, b, c] = unrelated(1, 3, 40) else panic("three numbers")
  huge = power_of_ten(100).add_int(12_345)
  whole = Interval { ..exact(1, 0), center: huge }
  expect outline([decimal(huge.mul(power_of_ten(40)).add(a.center), 40), whole, b, c])
    == ["none: x1 x2 x3 x4"]
}

test "unrelated numbers show no relation, however few their digits" {
  for seed in 0..400 {
    values = unrelated(u64(seed), 2 + seed % 4, 2 + seed / 10)
    expect linear_relations(subjects_of(values)) is [:no_relation(..)]
  }
}

// The reach is an estimate, but it mustn't cover a relation that was there and was missed.
test "a missed relation is beyond the reach reported" (seed: u64, count: Count, places: Places) {
  values = plant(seed, count, 5, places).values
  if linear_relations(subjects_of(values)) is [:no_relation(_, reach), ..] { expect reach < 5 }
}

test "shortcuts don't change what's said of linear relations" {
  set_time_limit(120s)
  for seed in 0..200 {
    var rng = random.new(u64(seed))
    places = 40 + rng.below(80)
    var values = unrelated(u64(seed), rng.below(3), places)
    for k in 0..1 + rng.below(3) / 2 {
      count = 2 + rng.below(6)
      digits = 1 + rng.below(places / (values.size + count))
      values += plant(u64(1000 * seed + k + 1), count, digits, places, spread: seed % 3).values
    }

    if seed % 4 == 0 {
      values[1].center = values[1].center.add(power_of_ten(rng.below(places / 5)))
    }

    if seed % 5 == 0 {
      values.push(parsed(["1", "0.731842", "2.7182818284590452353602"][seed % 3]))
    }

    expect found_in_order(subjects_of(values)) == plain_linear(subjects_of(values))
  }
}

test "a relation that only the withheld digits could reveal isn't found" (seed: u64, count: Count) {
  values = plant(seed, count + 1, 10, 30 * count).values
  expect linear_relations(subjects_of(values, 8))[0].is_relation()
  expect linear_relations(subjects_of(values, 24 * count)) is [:no_relation(..)]
}

// That relation doesn't account for any of the last six numbers, so they all stay.
test "a relation that a near miss hid takes the place of a second near miss" {
  var values = much_related(40, 11, 6, 40)
  values[0].center = values[0].center.add_int(1000)
  (found, plain) = (found_in_order(subjects_of(values)), plain_linear(subjects_of(values)))
  at = plain.find_last_where(finding => finding is :near_miss(..)) else panic("no near miss")
  expect plain.size == 6 and found[..at] + found[at + 1..] == plain[..at] + plain[at + 1..]
  expect found[at].is_relation()
}
