import big { Integer }
import random
import ./input
import ./interval { at_common_scale }
import ./report
import ./samples { decimal, integers, rounded, unrelated, written }
import ./subject { withhold }

// Returns the lines of the report on these numbers, which have spaces between them.
fn identified(numbers: Str) -> List<Text> {
  text = numbers.replace(" ", "\n")
  subjects = input.with_list(input.parse(text), text).map(constant => withhold(constant, none))
  report.describe(identify(subjects)).lines().map(line => "{line.trim()}")
}

test "the order of the list decides which numbers a formula uses" {
  expect identified("x=ln12 ln2 ln3 ln6")[0] == "x = 2*ln2 + ln3"
  expect identified("x=ln12 ln6 ln3 ln2")[0] == "x = 2*ln6 - ln3"
  expect identified("x=ln3 ln4 ln2 ln36 ln6 ln3")[0] == "x = (-ln4 + ln36)/2"
  expect identified("x=sqrt9 seven=7 sqrt4 half=0.50000000000000")[0] == "x = 3"
}

test "a formula is found though the earlier number makes it too large to search for" {
  expect identified("x=3.71828278242107910816 pi^20 e zeta20")[0]
    == "x = (174611*pi^20 + 1531329465290625*e)/1531329465290625"
}

test "an earlier number is used even if it's shorter" {
  expect identified("x=pi*sqrt4 a=3.14159265358979 pi")
    == ["x = 2*a", "Candidate supported by 14 digits, 3 of them withheld from the search."]

  // Its digits can't support the 1 in 10^12*pi + 1.
  expect identified(
    "x=3141592653590.7932384626433832795028841971693993751058209749445923078164062862089986 a=3.14159265 pi"
  )[0] == "No formula found for x."
}

test "a short number doesn't make two long ones that differ into one" {
  expect identified("x=zeta99 {each("s=0.33333333333 zeta99", "zeta99 s=0.33333333333")}")[0]
    == "x = zeta99"
}

test "the list's own relations and near misses aren't shown" {
  wrong = "p=3.14159265358979323846264338327950288419716939947511"
  expect identified("x=gamma ln2 ln4 {wrong} pi")[..2]
    == ["No formula found for x.", "Tried 1, ln2, ln4, p, pi."]
  expect identified("x=pi/sqrt4 ln2 ln4 {wrong} pi")[0] == "x = pi/2"
  expect identified("x=pi/sqrt4 ln2 ln4 {wrong}")[0] == "No relation confirmed for x, p."
}

test "a combination is passed over, though the digits are too few to search the whole list" {
  values = unrelated(1, 24, 24)
  sum = values[3].center.add(values[9].center)
  list = (values + [decimal(sum, 24)]).map(value => written(value)).join(" ")
  expect identified("x={written(decimal(sum.mul_int(2), 24))} {list}")[0] == "x = 2*x5 + 2*x11"
}

// Without a higher bar for groups, the first got a formula and the second a near miss.
test "one of hundreds of groups can fit by chance, and isn't reported" {
  expect identified(each("2.88094429216307924644919", "1.79140238968323654389905"))[0]
    == "No formula found for x1."
}

test "a fraction of two numbers' tiny difference isn't a formula for random digits" {
  zeros = "0".repeat(35)
  expect identified(
    each(
      "x=0.{zeros}00031364060 zeta99",
      "x=0.{zeros}223640 zeta99",
      "x=0.{zeros}0818892 zeta99",
      "x=0.000000000000000000000000000000003887622 zeta99 zeta60 pi e ln2 ln4",
      "x=0.000000000000000000000008168247 pi pi*zeta70 ln2",
    )
  )[0] == "No formula found for x."
  expect identified("x=0.{"0".repeat(29)}1577721810 zeta99")[0] == "x = -1 + zeta99"
}

type Coefficient = Int where -99 <= it <= 99
type Denominator = Int where 1 <= it <= 99

test "24 digits identify a number that's made of 1 and two of the standard list" (
  seed: u64,
  coefficients: [Coefficient; 3],
  denominator: Denominator,
) {
  set_time_limit(120s)
  if coefficients.all(each => each == 0) { return }
  list = input.with_list(input.parse("2"), "2")[1..].map(each => withhold(each, none))
  var rng = random.new(seed)
  second = 2 + rng.below(list.size - 2)
  chosen = [0, 1 + rng.below(second - 1), second]
  values = at_common_scale(chosen.map(i => list[i].constant.value))
  sum = samples.dot(integers(coefficients), values.map(value => value.center))
  units = (sum.div_rem_floor(Integer.from_int(denominator)) else panic("not zero")).quotient
  dropped = units.magnitude.decimal().size - 24
  places = values[0].places
  x = input.parse("x = {written(rounded(decimal(units, places), places - dropped))}")[0]

  :formula(relation, _) = identify([withhold(x, none)] + list) else panic("no formula")
  common = denominator.gcd(coefficients[0]).gcd(coefficients[1]).gcd(coefficients[2])
  expect relation.terms.map(term => (term.coefficient.to_int(), term.constant.name))
    == [(some(denominator / common), "x")] + [0, 1, 2]
      .filter(k => coefficients[k] != 0)
      .map(k => (some(-coefficients[k] / common), list[chosen[k]].constant.name))
}
