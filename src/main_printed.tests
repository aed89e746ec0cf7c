// Reads the printed equations back, and checks them against the digits that were written.
import big { Integer, Nat }
import random
import server/scenarios
import ./interval { Interval, power_of_ten }
import ./main { relate }
import ./samples { plant, positive_root, random_integer, written }

with scenarios

// Reads "3*a - b + 2 = 0" as a person would, into 3 of "a", -1 of "b" and 2 of "1".
pub fn printed_terms(equation: Str) -> List<(Integer, Text)> {
  words = "+ {equation.trim_suffix(" = 0")}".words().list()
  words.chunks(2).map(pair => {
    (size, factor) = match pair[1].cut('*') {
      (before, some(after)) => (before, after)
      (alone, none) => if alone[0].is_digit() { (alone, "1") } else { ("1", alone) }
    }

    magnitude = Nat.parse_decimal(size) else panic("not a coefficient")
    (Integer.from_sign_and_magnitude(pair[0] == "-", magnitude), "{factor}")
  })
}

// Returns the equations that a command prints for these numbers, which are called x1, x2 and so on.
fn printed_equations(command: Str, values: [Interval]) -> List<List<(Integer, Text)>> {
  done = relate(command, values.map(value => written(value)).join("\n"))
  equations = done.stdout.lines().filter(line => line.ends_with(" = 0"))
  expect done.exit_code == if equations.is_empty() { 1 } else { 0 }
  equations.map(line => printed_terms(line))
}

fn have_no_common_factor(terms: [(Integer, Text)]) -> Bool {
  var common = Nat.zero()
  for (coefficient, _) in terms { common = common.gcd(coefficient.magnitude) }
  common == Nat.from_u64(1)
}

type Few = Int where 2 <= it <= 6

// Moving one number by a few units or more takes it across the edge of what the digits allow.
test "a printed equation holds of every digit that was written" (seed: u64, count: Few, error: i8) {
  var values = plant(seed, count, 1, 50).values
  values[0].center = values[0].center.add_int(Int(error) / 8)
  equations = printed_equations("linear", values)
  if Int(error) / 8 == 0 { expect equations.size == 1 }
  for terms in equations {
    var sum = Integer.from_int(0), slack = Nat.zero()
    for (coefficient, name) in terms {
      position = name.trim_prefix("x").to_int() else panic("not a name")
      sum = sum.add(coefficient.mul(values[position - 1].center))
      slack = slack.add(coefficient.magnitude)
    }

    expect sum.magnitude.compare(slack) <= 0 and have_no_common_factor(terms)
  }
}

type UnitsOff = Int where -2 <= it <= 3

test "a printed polynomial has a root within the last place" (
  seed: u64,
  degree: Few,
  error: UnitsOff,
) {
  var rng = random.new(seed)
  var planted = List.filled_by(degree + 1, _ => random_integer(edit rng, 2).abs())
  planted[degree] = planted[degree].neg()

  // The true root is above this one, by no more than a unit.
  var x = positive_root(planted, 60)
  x.center = x.center.add_int(error)
  equations = printed_equations("polynomial", [x])
  if error is 0 | 1 { expect equations.size == 1 }
  for terms in equations {
    signs = [-1, 1].map(side => sign_at(terms, x.center.add_int(side), x.places))
    expect signs[0] * signs[1] <= 0 and have_no_common_factor(terms)
  }
}

// Returns the sign of a polynomial in x1, of degree 12 or less, at units / 10^places.
fn sign_at(terms: [(Integer, Text)], units: Integer, places: Size) -> Int {
  var sum = Integer.from_int(0)
  for (coefficient, power) in terms {
    exponent = power.cut('^').1?.to_int() else Int(power == "x1")
    sum = sum.add(coefficient.mul(units.pow(exponent)).mul(power_of_ten(places * (12 - exponent))))
  }

  sum.sign()
}
