import random
import ./interval { power_of_ten }
import ./samples { decimal, exact, integers, is_same_relation, parsed, plant, random_integer }

type Count = Int where 2 <= it <= 6
type Places = Int where 2 <= it <= 40

fn subjects(values: [Interval]) -> List<Subject> {
  List.filled_by(values.size, i => withhold(Constant { name: "x{i + 1}", value: values[i] }, none))
}

// Describes each finding in a few words, such as "3 x1, -1 x2".
fn outline(values: [Interval]) -> List<Text> {
  linear_relations(subjects(values)).map(finding => match finding {
    :linear(relation, _) =>
      relation.terms.map(term => "{term.coefficient} {term.constant.name}").join(", ")
    :near_miss(names, _) => "near miss: {names.join(" ")}"
    :no_relation(names, _) => "none: {names.join(" ")}"
  })
}

fn unrelated(seed: u64, count: Int, places: Size) -> List<Interval> {
  var rng = random.new(seed)
  List.filled_by(count, _ => decimal(random_integer(edit rng, places), places))
}

fn Interval.times(self, n: Int) -> Interval { Interval { ..self, center: @center.mul_int(n) } }

test "a fifth of the digits are withheld, unless the user says how many" {
  constant = Constant { name: "x", value: parsed("0.001234567891") }
  expect withhold(constant, none).seen == constant.value.without_last_digits(2)
  expect withhold(constant, 9).seen == constant.value.without_last_digits(9)
  expect withhold(constant, 10) fails NothingLeftToSearch { digits: 10, .. }
  expect withhold(Constant { name: "n", value: parsed("12") }, 9).seen == parsed("12")
}

test "a planted relation is confirmed" (seed: u64, count: Count) {
  planted = plant(seed, count, 4, 60)
  [:linear(relation, :digits(total, withheld)), ..] =
    linear_relations(subjects(planted.values)) else panic("no relation")
  expect is_same_relation(relation.terms.map(term => term.coefficient), planted.coefficients)
  expect 58 <= total <= 60 and withheld == 12
}

test "a wrong digit among those withheld refutes the relation" (seed: u64, count: Count) {
  var values = plant(seed, count, 2, 60).values
  values[0].center = values[0].center.add(power_of_ten(3))
  expect outline(values)[0].starts_with("near miss")
  expect linear_relations(subjects(values)).all(finding => finding is not :linear(..))
}

test "several relations are each found" {
  [a, b, c] = unrelated(1, 3, 50) else panic("three numbers")
  expect outline([a, b, c, a.times(-3), b.times(20)])
    == ["3 x1, 1 x4", "20 x2, -1 x5", "none: x1 x2 x3"]
  expect outline([parsed("6"), parsed("10"), a]) == ["5 x1, -3 x2", "none: x1 x3"]
}

test "a short number doesn't hide a relation among long ones" {
  [a, b] = unrelated(1, 2, 50) else panic("two numbers")
  found = outline([parsed(each("0.5", "0.15", "3.14", "0.731842")), a, b, a.times(98_765)])
  expect found == ["none: x1 x2 x3 x4", "98765 x2, -1 x4", "none: x2 x3"]
}

test "unrelated numbers show no relation, however few their digits" {
  for seed in 0..400 {
    values = unrelated(u64(seed), 2 + seed % 4, 2 + seed / 10)
    expect linear_relations(subjects(values)) is [:no_relation(..)]
  }
}

// The reach is an estimate, but it mustn't cover a relation that was there and was missed.
test "a missed relation is beyond the reach reported" (seed: u64, count: Count, places: Places) {
  values = plant(seed, count, 5, places).values
  if linear_relations(subjects(values)) is [:no_relation(_, reach), ..] { expect reach < 5 }
}
