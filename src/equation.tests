// Works equations out as a reader would, by the usual order of operations.
import ./samples { integers, named, parsed }

type Reader { chars: List<Char>, at: Int = 0 }

fn value_of(expression: Str) -> F64 {
  tight = expression.replace(" + ", "+").replace(" - ", "-").replace(" − ", "−")
  var reader = Reader { chars: tight.char_list() }
  value = reader.sum()
  expect reader.at == reader.chars.size
  value
}

// Passes over the next character if it's one of these.
fn Reader.skip(edit self, choices: Str) -> Bool {
  is_next = @chars.get(@at) is some(next) and choices.char_list().has(next)
  @at += Int(is_next)
  is_next
}

fn Reader.sum(edit self) -> F64 {
  var total = if @skip("-−–") { -@product() } else { @product() }
  loop {
    sign = if @skip("+") { 1.0 } else if @skip("-−–") { -1.0 } else { return total }
    total += sign * @product()
  }
}

fn Reader.product(edit self) -> F64 {
  var total = @power()
  loop {
    if @skip("/÷\u{2044}") {
      total /= @power()
    } else if @skip("*·× ") or @chars.get(@at) is some('a' | 'π' | '(' | '√') {
      total *= @power()
    } else {
      return total
    }
  }
}

fn Reader.power(edit self) -> F64 {
  var base = @atom()
  if @skip("²") { base *= base }
  if @skip("^") { base.pow(@power()) } else { base }
}

fn Reader.atom(edit self) -> F64 {
  // A run of letters is one name, as "pi" is.
  var word = 0.0
  while @skip("aπ") {
    word += if @chars[@at - 1] == 'a' { 0.7 } else { 1.3 }
  }

  if word > 0.0 { return word }

  if @skip("√") { return @atom().sqrt() }
  if @skip("(") {
    inside = @sum()
    expect @skip(")")
    return inside
  }

  var digits = "0"
  while @skip("0123456789.") { digits.push_char(@chars[@at - 1]) }
  expect digits.size > 1
  digits.to_float() else panic("not a number")
}

test "a name keeps its meaning in an equation, whatever operator is in it" {
  operator = each("+", "-", "−", "–", " − ", "*", "·", "×", "/", "÷", "\u{2044}", "^", " ", "")
  name = "{each("a", "π", "2", ".5", "−a", "(a)", "√a")}{operator}{each("π", "(a)", "a²")}"
  (x, constant) = (value_of(name), named(name, parsed("1.5")))
  terms = integers([3, -1, -5]).map(coefficient => Term { coefficient, constant })
  expect (value_of(linear(terms)) + 3.0 * x).abs() < 1e-9

  expect (value_of(formula(terms).cut('=').1?.trim() else "") - 2.0 * x).abs() < 1e-9
  expect (value_of(formula(terms[..2]).cut('=').1?.trim() else "") - x / 3.0).abs() < 1e-9

  cubic = 2.0 * x.powi(3) - x * x - 7.0 * x + 4.0
  expect (value_of(polynomial(integers([2, -1, -7, 4]), name)) - cubic).abs() < 1e-9
}

fn formula_of(terms: [(Int, Str)]) -> Text {
  formula(terms.map(((coefficient, name)) => Term {
    coefficient: Integer.from_int(coefficient),
    constant: named(name, parsed("1")),
  }))
}

test "a formula has parentheses only around several terms over a denominator" {
  expect formula_of([(4, "x"), (3, "pi")]) == "x = -3*pi/4"
  expect formula_of([(7, "x"), (-22, "1")]) == "x = 22/7"
  expect formula_of([(1, "x"), (1, "1"), (-1, "ln2")]) == "x = -1 + ln2"
  expect formula_of([(2, "x"), (-1, "1"), (-1, "sqrt5")]) == "x = (1 + sqrt5)/2"
  expect formula_of([(1, "a+b"), (-1, "1")]) == "a+b = 1"
  expect formula_of([(2, "x"), (-3, "1/pi")]) == "x = 3*1/pi/2"
}
