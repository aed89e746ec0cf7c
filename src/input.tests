import random
import ./samples { decimal, random_integer, written }

fn constant(name: Str, digits: Str) -> Constant {
  Constant { name, value: interval.parse(digits) else panic("not a decimal") }
}

test "names, comments, groups of digits and continued lines" {
  text = "\u{feff}# Constants\r\npi = 3.14159 26535 # grouped\n\n2.718\\\n281\n ln 2=.693\n1"
  expect parse(text) == [
    constant("pi", "3.1415926535"),
    constant("x2", "2.718281"),
    constant("ln 2", "0.693"),
    constant("1", "1"),
  ]
}

test "a mistake is reported at the line where its number starts" {
  expect parse("1\n\n2.5\\\n5x") fails BadLine { line_number: 3, problem: :not_a_number }
  expect parse(each("2 3.5", "2 3", "2.5 3.5", "a =", "a = b = 1")) fails BadLine {
    line_number: 1,
    problem: :not_a_number,
  }

  expect parse(each("= 1.5", "a\u{1b}b = 1.5")) fails BadLine { line_number: 1, problem: :bad_name }
  expect parse("x2 = 1.5\n2.5") fails BadLine { line_number: 2, problem: :repeated_name }
  expect parse(each("0", "-0.000", "0.001")) fails BadLine { line_number: 1, problem: :may_be_zero }
  expect parse("1\n2.5\\\n") fails BadLine { line_number: 2, problem: :unfinished }
}

test "a name that's a number has to be within the last place" {
  expect parse(each("2 = 2", "-1 = -1.000", "1 = 0.999", "0.5 = 0.5001", "1/2 = 7")).size == 1
  expect parse(each("2 = 3", "1 = -1.000", "1 = 0.998", "3.14 = 3.14159")) fails BadLine {
    line_number: 1,
    problem: :misleading_name,
  }
}

test "a product is its own name, and my names don't change what it means" {
  [mine, square, named, next] =
    parse("pi = 3\n pi^2 # squared\ng = 1/pi*\\\n  e\n2.5") else panic("four numbers")
  expect [mine.name, square.name, named.name, next.name] == ["pi", "pi^2", "g", "x4"]
  expect written(square.value).starts_with("9.8696044010893586188")
  expect written(named.value).starts_with("0.8652559794322650872")
  expect parse("pi = 3\npi") fails BadLine { line_number: 2, problem: :repeated_name }
  expect parse("2 = sqrt4").size == 1
  expect parse("3 = pi") fails BadLine { line_number: 1, problem: :misleading_name }
}

test "a product has 200 digits, or 20 more than the longest decimal has figures" {
  for (other, digits) in [
    ("e^99*e^99", 200),
    ("{"7".repeat(300)}a = 1.5", 200),
    ("1.{"3".repeat(179)}", 200),
    ("1.{"3".repeat(180)}", 201),
    ("x = -0.{"00 ".repeat(100)}\\\n120 # 55", 224),
    (".{"3".repeat(300)}", 320),
    ("7".repeat(300), 320),
  ] {
    expect parse("1/pi^9\n{other}\n2.5")[0].value.significant_digits() == digits
  }
}

test "a bad product is reported with its line" {
  expect parse(
    "pi\n\n{each("zeta1", "x = pi * e", "-pi", "2*pi", "y = pi^100")}\n1\\"
  ) fails BadLine { line_number: 3, problem: :not_a_number }
}

test "any text is read or refused" (text: Text) {
  _ = parse(text) catch _ { [] }
}

// The claims would also hold of a reader that refused everything.
test "a decimal is read in full, however it's laid out" (seed: u64, digits: u8, places: u8) {
  var rng = random.new(seed)
  value = decimal(random_integer(edit rng, 2 + Int(digits)), places)
  (whole, some(fraction)) = written(value).cut('.') else panic("a decimal has a point")
  var text = "x = {whole}."
  for digit in fraction.chars {
    text.add(["", "", " ", "\\\n", " \\\r\n  ", "\\ # 5\n"][rng.below(6)])
    text.push_char(digit)
  }

  expect parse("{text} # 7\n1") == [Constant { name: "x", value }, constant("1", "1")]
}
