// Writes the left side of a relation, such as "3*x - y" or "x^2 - 2", or a formula.
import big { Integer, Nat }
import unicode
import ./confirm { Term }

// Every term, in order, with its own coefficient and its own number's name.
pub spec fn linear_sum(terms: [Term]) -> [u8] {
  last = terms.last() else return []
  with_term(
    linear_sum(terms[..terms.size - 1]),
    last.coefficient.value(),
    factor_of(last.constant.name),
  )
}

// The same terms on the other side of the equation, each with its sign changed.
spec fn opposite_sum(terms: [Term]) -> [u8] {
  last = terms.last() else return []
  with_term(
    opposite_sum(terms[..terms.size - 1]),
    -last.coefficient.value(),
    factor_of(last.constant.name),
  )
}

// The first term's number is the opposite of all the other terms, over its own coefficient.
pub spec fn solved_for_first(terms: [Term]) -> [u8] {
  first = terms.first() else return []
  (left, sum) = (first.constant.name.bytes + " = ".bytes, opposite_sum(terms[1..]))
  if first.coefficient.value() == 1 { return left + sum }
  top = if terms.size == 2 { sum } else { "(".bytes + sum + ")".bytes }
  left + top + "/".bytes + signed_decimal(first.coefficient.value())
}

// The last coefficient goes with this power of the number, the one before with the next, and so on.
pub spec fn polynomial_sum(coefficients: [Integer], name: Str, exponent: Int) -> [u8] {
  last = coefficients.last() else return []
  higher = polynomial_sum(coefficients[..coefficients.size - 1], name, exponent + 1)
  if last.value() == 0 { higher } else { with_term(higher, last.value(), power_of(name, exponent)) }
}

spec fn with_term(sum: [u8], coefficient: Int, factor: [u8]) -> [u8] {
  if coefficient < 0 {
    sum + (if sum.size == 0 { "-".bytes } else { " - ".bytes }) + product_of(-coefficient, factor)
  } else {
    sum + (if sum.size == 0 { "".bytes } else { " + ".bytes }) + product_of(coefficient, factor)
  }
}

spec fn product_of(count: Int, factor: [u8]) -> [u8] {
  if factor == "1".bytes { return signed_decimal(count) }
  if count == 1 { factor } else { signed_decimal(count) + "*".bytes + factor }
}

spec fn factor_of(name: Str) -> [u8] {
  is_product = every c in name.chars {
    unicode.is_letter(c) or c is '0'..='9' | '_' | '.' | '*' | '/' | '^' | '(' | ')'
  }

  if is_product { name.bytes } else { "(".bytes + name.bytes + ")".bytes }
}

spec fn base_of(name: Str) -> [u8] {
  is_word = name.bytes.first() is not some('0'..='9')
    and every c in name.chars { unicode.is_letter(c) or c is '0'..='9' | '_' }
  if is_word { name.bytes } else { "(".bytes + name.bytes + ")".bytes }
}

spec fn power_of(name: Str, exponent: Int) -> [u8] {
  if exponent == 0 { return "1".bytes }
  if exponent == 1 { base_of(name) } else { base_of(name) + "^".bytes + signed_decimal(exponent) }
}

pub fn linear(terms: [Term]) -> Text {
  claim result.bytes == linear_sum(terms)

  var text = ""
  for term in terms {
    add_term(edit text, term.coefficient, as_factor(term.constant.name))
  }

  text
}

// Solves a relation for its first number, as in "x = (1 + sqrt5)/2".
pub fn formula(terms: [Term]) -> Text {
  require terms.size >= 2, terms[0].coefficient.sign() > 0
  claim result.bytes == solved_for_first(terms)

  var sum = ""
  for term in terms[1..] {
    add_term(edit sum, term.coefficient.neg(), as_factor(term.constant.name))
  }

  (name, denominator) = (terms[0].constant.name, terms[0].coefficient.magnitude)
  if denominator.compare(Nat.from_u64(1)) == 0 { return "{name} = {sum}" }
  top = if terms.size == 2 { sum } else { "({sum})" }
  "{name} = {top}/{denominator.decimal()}"
}

// The coefficient of the highest power comes first.
pub fn polynomial(coefficients: [Integer], name: Str) -> Text {
  claim result.bytes == polynomial_sum(coefficients, name, 0)

  var text = ""
  for at, coefficient in coefficients {
    invariant text.bytes == polynomial_sum(coefficients[..at], name, coefficients.size - at)

    if coefficient.is_zero() { continue }
    add_term(edit text, coefficient, as_power(name, coefficients.size - 1 - at))
  }

  text
}

fn add_term(edit text: Text, coefficient: Integer, factor: Str) {
  claim text.bytes == with_term(old text.bytes, coefficient.value(), factor)

  if not text.is_empty() {
    text.add(if coefficient.negative { " - " } else { " + " })
  } else if coefficient.negative {
    text.add("-")
  }

  size = coefficient.magnitude.decimal()
  is_one = coefficient.magnitude.compare(Nat.from_u64(1)) == 0
  text.add(if factor == "1" { size } else if is_one { factor } else { "{size}*{factor}" })
}

fn as_power(name: Str, exponent: Int) -> Text {
  claim result.bytes == power_of(name, exponent)

  match exponent {
    0 => "1"
    1 => as_base(name)
    else => "{as_base(name)}^{exponent}"
  }
}

// A name such as "1+pi" needs parentheses to be multiplied or subtracted. So may one with any
// symbol that isn't known to be safe, such as a typeset minus sign.
fn as_factor(name: Str) -> Text {
  claim result.bytes == factor_of(name)

  is_product = name.chars.all(c => is_in_word(c) or c is '.' | '*' | '/' | '^' | '(' | ')')
  if is_product { name } else { "({name})" }
}

// A name such as "pi/4" or "2pi" needs parentheses to be raised to a power.
fn as_base(name: Str) -> Text {
  claim result.bytes == base_of(name)

  is_word = name.chars.all(c => is_in_word(c)) and not name.bytes[0].is_digit()
  if is_word { name } else { "({name})" }
}

fn is_in_word(c: Char) -> Bool { unicode.is_letter(c) or c.is_digit() or c == '_' }
