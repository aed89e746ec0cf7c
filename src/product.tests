import big { Integer }
import ./interval { power_of_ten }
import ./samples { parsed }

fn value_of(text: Str, digits: Size) -> Interval {
  (parse(text) else panic("not a product")).value(digits)
}

test "a product is rounded to its digits, and has at least 20 places" {
  for (text, digits) in [
    ("pi^2*ln2", "6.841088463857116544847479153954096071300"),
    ("1/pi", "0.3183098861837906715377675267450287240689"),
    ("1/pi*e", "0.8652559794322650872177747896460896174287"),
    ("e/pi/gamma^3", "4.499148034096396335511311062859334970497"),
    ("catalan^99/zeta3^98*ln999999", "0.00000000003417835845571410452855835356091444980647"),
    ("1/zeta99", "0.9999999999999999999999999999984222781896"),
    ("1/pi^30", "0.000000000000001217597700325186296592142793872164984046"),
    ("pi^50", "7202671944715803306364652.67235142347541936180"),
  ] {
    expect value_of(text, 40) == parsed(digits)
  }
}

test "a product that's a round number has just its digits" {
  expect value_of(each("pi/pi", "sqrt2*sqrt3/sqrt6", "ln4/ln2/sqrt4"), 200)
    == parsed("1.{"0".repeat(199)}")
  expect value_of("1/sqrt10^4", 200) == parsed("0.01{"0".repeat(199)}")
  expect value_of("sqrt10^99*sqrt1000^99*sqrt10^4", 200)
    == parsed("1{"0".repeat(200)}.{"0".repeat(20)}")
}

test "text that breaks the notation isn't a product" {
  expect parse(
    each(
      "",
      "1",
      "1/",
      "1/1",
      "2/pi",
      "1*pi",
      "2*pi",
      "pi*2",
      "pi/1",
      "1/1/pi",
      "pi*1/e",
      "-pi",
      "+pi",
      "*pi",
      "/pi",
      "pi*",
      "pi/",
      "pi**e",
      "pi*/e",
      "pi e",
      "pi *e",
      "pi* e",
      "1 /pi",
      "pi+e",
      "(pi)",
      "pie",
      "pi^",
      "pi^0",
      "pi^100",
      "pi^02",
      "pi^-1",
      "pi^+1",
      "pi^2^2",
      "pi^1.5",
      "^2",
      "1^2/pi",
    )
  ) is none
}

type Power = Int where 1 <= it <= 99
type Radicand = Int where 2 <= it <= 999_999

// The square of such a product is a fraction, so its true value can be compared exactly.
test "a product of roots is within a unit of its true value" (
  a: Radicand,
  b: Radicand,
  up: Power,
  down: Power,
) {
  x = value_of("sqrt{a}^{up}/sqrt{b}^{down}", 200)
  top = Integer.from_int(a).pow(up).mul(power_of_ten(2 * x.places))
  bottom = Integer.from_int(b).pow(down)
  expect x.center.sub_int(1).pow(2).mul(bottom).compare(top) < 0
  expect x.center.add_int(1).pow(2).mul(bottom).compare(top) > 0
  expect x.significant_digits() == 200 or (x.places == 20 and x.significant_digits() > 200)
}
