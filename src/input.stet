// Reads the list of numbers. Each is on a line of its own, as "NAME = DECIMAL" or just "DECIMAL".
// A decimal with a point may end with an exponent. A product of built-in constants may stand for
// the decimal.
part proofs/spaces

import parallel
import ./interval { Interval, could_be, is_written_as, is_written_with_exponent }
import ./product

// Only this module can make one, so whoever is given a Constant has every digit that was supplied.
pub type Constant { pub readonly name: Text, pub readonly value: Interval }
  // In an equation, a name such as 1 is read as a number. So it has to be that number.
  claim if interval.parse(@name) is some(number) { could_be(@value, number) }
  claim if number_named(@name) is some(number) { could_be(@value, number) }

pub table Problem | message: Str {
  not_a_number    | "expected a decimal such as -3.14159 or 2.5e-7 (an exponent needs a point before it, and has one to three digits), or a product of the constants in --help, such as pi^2*ln2"
  bad_name        | "the name before = is empty or can't be printed"
  misleading_name | "the name before = is a different number"
  repeated_name   | "an earlier number has the same name"
  may_be_zero     | "the number can't be told from zero, so give more digits or leave it out"
  unfinished      | "the number ends with a backslash, and nothing follows"
}

pub data BadLine { line_number: Int, problem: Problem }

spec fn without_spaces(text: [u8]) -> [u8] { text.filter(c => not c.is_space()) }

// The entries that these lines hold, and the start of one that isn't finished.
spec fn entries(lines: [Str]) -> (List<List<u8>>, List<u8>) {
  line = lines.last() else return ([], [])
  (finished, begun) = entries(lines[..lines.size - 1])
  content = line.bytes.cut('#').0.trim()
  if content.last() == '\\' { return (finished, begun + content[..content.size - 1]) }
  (if begun.size + content.size == 0 { finished } else { finished + [begun + content] }, [])
}

// A number with a letter and no point can only be a product. Any other has all of its digits, and
// its exponent if it has an e.
spec fn is_value_of(x: Interval, number: [u8]) -> Bool {
  if number.any(c => c.is_letter()) and not number.has('.') {
    return x.radius.value() == 1 and x.places >= 20
  }

  text = number.trim()
  at = text.find_where(c => c is 'e' | 'E') else return is_written_as(x, without_spaces(number))
  parsed_int(text[at + 1..]) is some(exponent)
    and is_written_with_exponent(x, without_spaces(text[..at]), exponent)
}

// The constant has the entry's name, if there is one, and its value.
spec fn is_read_from(constant: Constant, entry: [u8]) -> Bool {
  match entry.cut('=') {
    (name, some(number)) =>
      constant.name.bytes == name.trim() and is_value_of(constant.value, number)
    (number, none) => is_value_of(constant.value, number)
  }
}

pub fn parse(text: Str) -> List<Constant> {
  claim if succeeds {
    (finished, begun) = entries(text.trim_prefix("\u{feff}").lines())
    begun.size == 0
      and result.size == finished.size
      and every i, constant in result { is_read_from(constant, finished[i]) }
  }

  (finished, begun) = split(text)
  digits = product_digits(finished)
  var constants = List<Constant>(), names = Set<Text>()
  for index, entry in finished {
    invariant constants.size == index

    line_number = entry.line_number
    constant = parse_entry(entry.text, "x{index + 1}", digits) catch problem {
      fail BadLine { line_number, problem }
    }

    if names.has(constant.name) { fail BadLine { line_number, problem: :repeated_name } }
    names.add(constant.name)
    constants.push(constant)
  }

  if not begun.text.is_empty() {
    fail BadLine { line_number: begun.line_number, problem: :unfinished }
  }

  constants
}

const standard_list = "sqrt2 sqrt3 sqrt5 e gamma pi pi*sqrt2 pi*sqrt3 1/pi ln2 ln3 pi^2 pi*ln2 "
  + "ln2^2 catalan zeta3 pi^3 pi^2*ln2 pi*catalan ln2^3 pi^4 zeta5"

// Returns the unknown, and then the list that its formula may use, which starts with 1. The
// constants are those that were read from the text.
pub fn with_list(constants: [Constant], text: Str) -> List<Constant> {
  claim if constants.size > 0 { result.size >= 2 and result[0] == constants[0] }
  claim if constants.size > 1 {
    result[2..] == constants[1..].filter(each => each.name != "1")
  }

  unknown = constants.first() else return []
  digits = product_digits(split(text).0)
  others = if constants.size > 1 {
    constants[1..].filter(each => each.name != "1")
  } else {
    parallel.map(standard_list.words().list(), name => built_in(name, digits))
  }

  [unknown, built_in("1", digits)] + others
}

fn built_in(name: Str, digits: Size) -> Constant {
  parse_entry(name, name, digits) catch _ { panic("a built-in name can be read") }
}

// A number's text, and the line where it starts.
type Entry { text: Text, line_number: Int }

// A # starts a comment. A backslash at the end of a line joins it to the next, as bc prints them.
// Also returns what's left unfinished.
fn split(text: Str) -> (List<Entry>, Entry) {
  spec lines = text.trim_prefix("\u{feff}").lines()
  claim result.0.size == entries(lines).0.size and result.1.text.bytes == entries(lines).1
  claim every i, each in result.0 { each.text.bytes == entries(lines).0[i] }

  var finished = List<Entry>(), entry = "", line_number = 0
  for index, line in text.trim_prefix("\u{feff}").lines() {
    invariant entry.bytes == entries(lines[..index]).1
    invariant finished.size == entries(lines[..index]).0.size
    invariant every i, each in finished { each.text.bytes == entries(lines[..index]).0[i] }

    if entry.is_empty() { line_number = index + 1 }
    content = line.cut('#').0.trim()
    entry.add(content.trim_suffix("\\"))
    if content.ends_with("\\") or entry.is_empty() { continue }
    finished.push(Entry { text: entry, line_number })
    entry.clear()
  }

  (finished, Entry { text: entry, line_number })
}

fn is_product(number: Str) -> Bool { number.bytes.any(c => c.is_letter()) and not number.has('.') }

// Products have more significant digits than any decimal has figures, so they never limit it.
fn product_digits(all: [Entry]) -> Size {
  var digits = 200
  for entry in all {
    number = entry.text.cut('=').1 else entry.text
    if count_figures(number.trim()) is some(figures) { digits = max(digits, figures + 20) }
  }

  digits
}

// If an exponent moves the point, the figures are those of the number written out, as in 0.005 or
// 1500. Returns none for a product, and may for a bad number.
fn count_figures(number: Str) -> Int? {
  if is_product(number) { return none }
  (decimal, exponent) = try cut_exponent(number)
  if exponent == 0 { return decimal.bytes.count(c => c.is_digit()) }
  value = try parse_decimal(decimal, exponent)
  max(value.significant_digits(), value.places + 1)
}

// A bare 1 stands for a relation's constant term, so it's its own name, as a product is.
fn parse_entry(entry: Str, default_name: Str, digits: Size) -> Constant {
  claim if succeeds { is_read_from(result, entry) }

  (name, number) = match entry.cut('=') {
    (before, some(after)) => (before.trim(), after)
    (whole, none) =>
      (if whole == "1" or is_product(whole) { whole.trim() } else { default_name }, whole)
  }

  if name.is_empty() or name.chars.any(c => c.is_unsafe_to_print()) { fail Problem.bad_name }
  value = parse_number(number, digits) else fail Problem.not_a_number
  if value.may_be_zero() { fail Problem.may_be_zero }
  if number_named(name) is some(named) and not value.has_center_of(named) {
    fail Problem.misleading_name
  }

  Constant { name, value }
}

// Returns the number that a name such as 2500. or 2.5e3 would be read as.
fn number_named(name: Str) -> Interval? {
  if interval.parse(name) is some(number) { return number }
  (decimal, exponent) = try cut_exponent(name)
  (try interval.parse(decimal.trim())).with_point_moved(exponent)
}

fn parse_number(number: Str, digits: Size) -> Interval? {
  claim if result is some(x) { is_value_of(x, number) }

  if is_product(number) { return product.parse(number.trim())?.value(digits) }
  (decimal, exponent) = try cut_exponent(number.trim())
  proof trimming_takes_only_spaces(number)
  parse_decimal(decimal, exponent)
}

const exponent_marks = ascii_set("eE")

// Cuts "2.5 E-07" into "2.5 " and -7. With no exponent, it's 0.
fn cut_exponent(number: Str) -> (Str, Int)? {
  claim if result is some((decimal, exponent)) {
    match number.bytes.find_where(c => c is 'e' | 'E') {
      some(at) => decimal.bytes == number.bytes[..at]
        and decimal.has('.')
        and parsed_int(number.bytes[at + 1..]) == exponent
      none => decimal == number and exponent == 0
    }
  }

  at = number.bytes.find_in(exponent_marks) else return (number, 0)
  (before, after) = (number[..at], number[at + 1..])
  if not before.has('.') or after.bytes.count(c => c.is_digit()) > 3 { return none }
  (before, try after.to_int())
}

fn parse_decimal(decimal: Str, exponent: Int) -> Interval? {
  claim if result is some(x) and exponent == 0 { is_written_as(x, without_spaces(decimal)) }
  claim if result is some(x) and decimal.has('.') {
    is_written_with_exponent(x, without_spaces(decimal), exponent)
  }

  value = try interval.parse(join_groups(decimal))
  proof filter_all(join_groups(decimal).bytes, c => not c.is_space())
  value.with_point_moved(exponent)
}

// Tables print the digits after the point in groups. Spaces before the point are kept, and so are
// refused, since "2 3.5" is more likely to be two numbers.
fn join_groups(digits: Str) -> Text {
  claim without_spaces(result) == without_spaces(digits)

  (whole, some(fraction)) = digits.cut('.') else return digits
  proof replacing_takes_only_spaces(fraction)
  "{whole}.{fraction.replace(" ", "")}"
}
