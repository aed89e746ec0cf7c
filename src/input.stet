// Reads the list of numbers. Each is on a line of its own, as "NAME = DECIMAL" or just "DECIMAL".
part proofs/spaces

import ./interval { Interval, could_be, is_written_as }

// Only this module can make one, so whoever is given a Constant has every digit that was supplied.
pub type Constant { pub readonly name: Text, pub readonly value: Interval }
  // In an equation, a name such as 1 is read as a number. So it has to be that number.
  claim if interval.parse(@name) is some(number) { could_be(@value, number) }

pub table Problem | message: Str {
  not_a_decimal   | "expected a decimal such as -3.14159, with no exponent"
  bad_name        | "the name before = is empty or can't be printed"
  misleading_name | "the name before = is a different number"
  repeated_name   | "an earlier number has the same name"
  may_be_zero     | "the number can't be told from zero, so give more digits or leave it out"
  unfinished      | "the number ends with a backslash, and nothing follows"
}

pub data BadLine { line_number: Int, problem: Problem }

spec fn without_spaces(text: [u8]) -> [u8] { text.filter(c => not c.is_space()) }

// The entries that these lines hold, and the start of one that isn't finished.
spec fn entries(lines: [Str]) -> (List<List<u8>>, List<u8>) {
  line = lines.last() else return ([], [])
  (finished, begun) = entries(lines[..lines.size - 1])
  content = line.bytes.cut('#').0.trim()
  if content.last() == '\\' { return (finished, begun + content[..content.size - 1]) }
  (if begun.size + content.size == 0 { finished } else { finished + [begun + content] }, [])
}

// The constant has the entry's name, if there is one, and all of its digits.
spec fn is_read_from(constant: Constant, entry: [u8]) -> Bool {
  match entry.cut('=') {
    (name, some(number)) =>
      constant.name.bytes == name.trim() and is_written_as(constant.value, without_spaces(number))
    (number, none) => is_written_as(constant.value, without_spaces(number))
  }
}

// A # starts a comment. A backslash at the end of a line joins it to the next, as bc prints them.
pub fn parse(text: Str) -> List<Constant> {
  spec lines = text.trim_prefix("\u{feff}").lines()
  claim if succeeds {
    (finished, begun) = entries(lines)
    begun.size == 0
      and result.size == finished.size
      and every i, constant in result { is_read_from(constant, finished[i]) }
  }

  var constants = List<Constant>(), names = Set<Text>()
  var entry = "", line_number = 0
  for index, line in text.trim_prefix("\u{feff}").lines() {
    invariant entry.bytes == entries(lines[..index]).1
    invariant constants.size == entries(lines[..index]).0.size
    invariant every i, each in constants { is_read_from(each, entries(lines[..index]).0[i]) }

    if entry.is_empty() { line_number = index + 1 }
    content = line.cut('#').0.trim()
    entry.add(content.trim_suffix("\\"))
    if content.ends_with("\\") or entry.is_empty() { continue }

    constant = parse_entry(entry, "x{constants.size + 1}") catch problem {
      fail BadLine { line_number, problem }
    }

    if names.has(constant.name) { fail BadLine { line_number, problem: :repeated_name } }
    names.add(constant.name)
    constants.push(constant)
    entry.clear()
  }

  if not entry.is_empty() { fail BadLine { line_number, problem: :unfinished } }
  constants
}

// A bare 1 stands for a relation's constant term, so it's its own name.
fn parse_entry(entry: Str, default_name: Str) -> Constant {
  claim if succeeds { is_read_from(result, entry) }

  (name, digits) = match entry.cut('=') {
    (before, some(after)) => (before.trim(), after)
    (whole, none) => (if whole == "1" { whole } else { default_name }, whole)
  }

  if name.is_empty() or name.chars.any(c => c.is_unsafe_to_print()) { fail Problem.bad_name }
  value = interval.parse(join_groups(digits.trim())) else fail Problem.not_a_decimal
  proof trimming_takes_only_spaces(digits)
  proof filter_all(join_groups(digits.trim()).bytes, c => not c.is_space())
  if value.may_be_zero() { fail Problem.may_be_zero }
  if interval.parse(name) is some(number) and not value.has_center_of(number) {
    fail Problem.misleading_name
  }

  Constant { name, value }
}

// Tables print the digits after the point in groups. Spaces before the point are kept, and so are
// refused, since "2 3.5" is more likely to be two numbers.
fn join_groups(digits: Str) -> Text {
  claim without_spaces(result) == without_spaces(digits)

  (whole, some(fraction)) = digits.cut('.') else return digits
  proof replacing_takes_only_spaces(fraction)
  "{whole}.{fraction.replace(" ", "")}"
}
