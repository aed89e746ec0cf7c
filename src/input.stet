// Reads the list of numbers. Each is on a line of its own, as "NAME = DECIMAL" or just "DECIMAL".
import ./interval { Interval }

// Only this module can make one, so whoever is given a Constant has every digit that was supplied.
pub type Constant { pub readonly name: Text, pub readonly value: Interval }

pub table Problem | message: Str {
  not_a_decimal   | "expected a decimal such as -3.14159, with no exponent"
  bad_name        | "the name before = is empty or can't be printed"
  repeated_name   | "an earlier number has the same name"
  may_be_zero     | "the number can't be told from zero, so give more digits or leave it out"
  unfinished      | "the number ends with a backslash, and nothing follows"
}

pub data BadLine { line_number: Int, problem: Problem }

// A # starts a comment. A backslash at the end of a line joins it to the next, as bc prints them.
pub fn parse(text: Str) -> List<Constant> {
  var constants = List<Constant>(), names = Set<Text>()
  var entry = "", line_number = 0
  for index, line in text.trim_prefix("\u{feff}").lines() {
    if entry.is_empty() { line_number = index + 1 }
    content = line.cut('#').0.trim()
    entry.add(content.trim_suffix("\\"))
    if content.ends_with("\\") or entry.is_empty() { continue }

    constant = parse_entry(entry, "x{constants.size + 1}") catch problem {
      fail BadLine { line_number, problem }
    }

    if names.has(constant.name) { fail BadLine { line_number, problem: :repeated_name } }
    names.add(constant.name)
    constants.push(constant)
    entry.clear()
  }

  if not entry.is_empty() { fail BadLine { line_number, problem: :unfinished } }
  constants
}

// A bare 1 stands for a relation's constant term, so it's its own name.
fn parse_entry(entry: Str, default_name: Str) -> Constant {
  (name, digits) = match entry.cut('=') {
    (before, some(after)) => (before.trim(), after)
    (whole, none) => (if whole == "1" { whole } else { default_name }, whole)
  }

  if name.is_empty() or name.chars.any(c => c.is_unsafe_to_print()) { fail Problem.bad_name }
  value = interval.parse(join_groups(digits.trim())) else fail Problem.not_a_decimal
  if value.may_be_zero() { fail Problem.may_be_zero }
  Constant { name, value }
}

// Tables print the digits after the point in groups. Spaces before the point are kept, and so are
// refused, since "2 3.5" is more likely to be two numbers.
fn join_groups(digits: Str) -> Text {
  (whole, some(fraction)) = digits.cut('.') else return digits
  "{whole}.{fraction.replace(" ", "")}"
}
