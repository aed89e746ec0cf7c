import random
import ./samples { decimal, random_integer, written }

fn constant(name: Str, digits: Str) -> Constant {
  Constant { name, value: interval.parse(digits) else panic("not a decimal") }
}

test "names, comments, groups of digits and continued lines are read" {
  text = "\u{feff}# Constants\r\npi = 3.14159 26535 # grouped\n\n2.718\\\n281\n ln 2=.693\n1"
  expect parse(text) == [
    constant("pi", "3.1415926535"),
    constant("x2", "2.718281"),
    constant("ln 2", "0.693"),
    constant("1", "1"),
  ]
}

test "a mistake is reported at the line where its number starts" {
  expect parse("1\n\n2.5\\\n5x") fails BadLine { line_number: 3, problem: :not_a_number }
  expect parse(each("2 3.5", "2 3", "2.5 3.5", "a =", "a = b = 1")) fails BadLine {
    line_number: 1,
    problem: :not_a_number,
  }

  expect parse(each("= 1.5", "a\u{1b}b = 1.5")) fails BadLine { line_number: 1, problem: :bad_name }
  expect parse("x2 = 1.5\n2.5") fails BadLine { line_number: 2, problem: :repeated_name }
  expect parse(each("0", "-0.000", "0.001")) fails BadLine { line_number: 1, problem: :may_be_zero }
  expect parse("1\n2.5\\\n") fails BadLine { line_number: 2, problem: :unfinished }
}

test "a name that's a number has to be within the last place" {
  expect parse(each("2 = 2", "-1 = -1.000", "1 = 0.999", "0.5 = 0.5001", "1/2 = 7")).size == 1
  expect parse(each("2 = 3", "1 = -1.000", "1 = 0.998", "3.14 = 3.14159")) fails BadLine {
    line_number: 1,
    problem: :misleading_name,
  }
}

test "a product is its own name, and my names don't change what it means" {
  [mine, square, named, next] =
    parse("pi = 3\n pi^2 # squared\ng = 1/pi*\\\n  e\n2.5") else panic("four numbers")
  expect [mine.name, square.name, named.name, next.name] == ["pi", "pi^2", "g", "x4"]
  expect written(square.value).starts_with("9.8696044010893586188")
  expect written(named.value).starts_with("0.8652559794322650872")
  expect parse("pi = 3\npi") fails BadLine { line_number: 2, problem: :repeated_name }
  expect parse("2 = sqrt4").size == 1
  expect parse("3 = pi") fails BadLine { line_number: 1, problem: :misleading_name }
}

test "a product has 200 digits, or 20 more than the longest decimal has figures" {
  for (other, digits) in [
    ("e^99*e^99", 200),
    ("{"7".repeat(300)}a = 1.5", 200),
    ("1.{"3".repeat(179)}", 200),
    ("1.{"3".repeat(180)}", 201),
    ("x = -0.{"00 ".repeat(100)}\\\n120 # 55", 224),
    (".{"3".repeat(300)}", 320),
    ("7".repeat(300), 320),
    ("1.5e-179", 201),
    ("1.{"3".repeat(180)}e+100", 201),
    ("0.00{"3".repeat(300)}E3", 320),
    (".{"3".repeat(300)}e-000", 320),
    (".{"3".repeat(300)}e-2", 323),
    ("-1.5 e300", 321),
  ] {
    expect parse("1/pi^9\n{other}\n2.5")[0].value.significant_digits() == digits
  }
}

test "a bad product is reported with its line" {
  expect parse(
    "pi\n\n{each("zeta1", "x = pi * e", "-pi", "2*pi", "y = pi^100")}\n1\\"
  ) fails BadLine { line_number: 3, problem: :not_a_number }
}

test "an exponent moves the point" {
  for (with_exponent, plain) in [
    ("1.2345e-7", "0.00000012345"),
    ("-1.2345E+2", "-123.45"),
    ("+.250e0", ".250"),
    ("2.50e-0", "2.50"),
    ("25.e-001", "2.5"),
    ("1.2345e4", "12345."),
    ("1.0e0", "1.0"),
    ("2.66764 18906  E-07 # e5", "0.00000026676418906"),
    ("2.6\\\n 67 \\\n e\\\n-\\\n1", "0.2667"),
    ("2.5e-999", "0.{"0".repeat(998)}25"),
  ] {
    expect parse("e\n{with_exponent}")[1] == constant("x2", plain)
    expect parse("e = {with_exponent}") == [constant("e", plain)]
  }
}

test "a bad exponent is reported with its line" {
  number = each(
    "1e-5",
    "1E5",
    "15 e2",
    "e5",
    ".e5",
    "2 .5e1",
    "pi^2e-3",
    "pie2",
    "pi e2",
    "ln2e1",
    "ee0",
    "1/pi.e1",
    "1.5*e",
    "1.0/e",
    "1.5e",
    "1.5E-",
    "1.5e1000",
    "1.5e-0001",
    "1.5e{"9".repeat(30)}",
    "1.5e+-1",
    "1.5e٣",
    "1.5e1e1",
    "1.5e1E1",
    "1.5ee1",
    "1.5e1.0",
    "1.5e^2",
    "1.5d3",
    "1.5e 1",
    "1.5e -1",
    "1.5e- 1",
    "1.5e1 0",
    "1.5e \\\n1",
    "1.5\te1",
  )
  expect parse("2.5e1\n\n{each("", "x = ")}{number}") fails BadLine {
    line_number: 3,
    problem: :not_a_number,
  }

  expect parse(each("0.0e5", "0.1e5", "1.e-5", "1.e5")) fails BadLine {
    line_number: 1,
    problem: :may_be_zero,
  }
}

test "a name with an exponent has to agree with its digits, unless it isn't a decimal" {
  expect parse(
    each("2.5e3 = 2500.000", "-2.5 E-03 = -0.0025", "2.5e3 = 2500", "1.6e3 = 1.5e3")
  ).size == 1
  expect parse(
    "pi\n{each("2.5e3 = 3.14", "2.5e3 = 2.50", "2.5e3 = 2510.0", "2.5 E-03 = -0.0025")}"
  ) fails BadLine { line_number: 2, problem: :misleading_name }

  label = each("1e5", "2.5e", "2.5e1000", "2.5e3x")
  expect parse("{label} = 3.14") == [constant(label, "3.14")]
  expect parse("1600 = 1.5e3").size == 1
  expect parse("1.5 = 1.5e3") fails BadLine { line_number: 1, problem: :misleading_name }
}

type Exponent = Int where -999 <= it <= 999

test "digits are read the same with any exponent" (
  seed: u64,
  digits: u8,
  places: u8,
  exponent: Exponent,
) {
  var rng = random.new(seed)
  units = random_integer(edit rng, 2 + Int(digits))
  (before, after) = (Int(places) + max(exponent, 0), Int(places) + max(-exponent, 0))

  // The product shows how many figures were counted.
  expect parse("sqrt2\n{written(decimal(units, before))}e{exponent}")
    == parse("sqrt2\n{written(decimal(units, after))}")
}

test "any text is read or refused" (text: Text) {
  _ = parse(text) catch _ { [] }
}

// The claims would also hold of a reader that refused everything.
test "a decimal is read in full, however it's laid out" (seed: u64, digits: u8, places: u8) {
  var rng = random.new(seed)
  value = decimal(random_integer(edit rng, 2 + Int(digits)), places)
  (whole, some(fraction)) = written(value).cut('.') else panic("a decimal has a point")
  var text = "x = {whole}."
  for digit in fraction.chars {
    text.add(["", "", " ", "\\\n", " \\\r\n  ", "\\ # 5\n"][rng.below(6)])
    text.push_char(digit)
  }

  expect parse("{text} # 7\n1") == [Constant { name: "x", value }, constant("1", "1")]
}
