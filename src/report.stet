// Puts findings into words.
import big { Integer }
import ./discover { Finding }
import ./evidence { Support }

const caveat = "This is not proof that no relation exists. More digits may reveal one."

// Returns a finding's lines, without a final newline.
pub fn describe(finding: Finding) -> Text {
  claim if not finding.is_relation() { result.ends_with(caveat) }

  match finding {
    :linear(relation, support) => {
      terms = relation.terms.map(term => (term.coefficient, as_factor(term.constant.name)))
      "{equation(terms)}\n  {describe_support(support)}"
    }
    :polynomial(relation, support) => {
      terms = powers_of(as_base(relation.root.name), relation.coefficients)
      "{equation(terms)}\n  {describe_support(support)}"
    }
    :near_miss(names, digits) => "No relation confirmed for {names.join(", ")}.\n"
      + "  A candidate fits {digits} searched digits, but the withheld digits refute it.\n"
      + "  Check that the last digits supplied are right.\n  {caveat}"
    :no_relation(names, reach) => "No convincing relation found among {names.join(", ")}.\n"
      + "  {describe_reach(reach)}\n  {caveat}"
    :no_polynomial(name, degree, reach) =>
      "No convincing polynomial found for {name}, up to degree {degree}.\n"
        + "  {describe_reach(reach)}\n  {caveat}"
  }
}

// Pairs each coefficient that isn't zero with its power, highest first.
fn powers_of(base: Str, coefficients: [Integer]) -> List<(Integer, Text)> {
  var terms = List<(Integer, Text)>()
  for at, coefficient in coefficients {
    if coefficient.is_zero() { continue }
    terms.push(
      (
        coefficient,
        match coefficients.size - 1 - at {
          0 => "1"
          1 => base
          exponent => "{base}^{exponent}"
        },
      )
    )
  }

  terms
}

fn describe_support(support: Support) -> Text {
  match support {
    :exact => "Exact: it involves only whole numbers."
    :digits(total, withheld) => "Candidate supported by {total.with_noun("digit")}, {withheld} of them withheld from the search."
  }
}

fn describe_reach(digits: Int) -> Text {
  if digits == 0 {
    return "The digits ran out before even the smallest coefficients were covered."
  }

  "The digits ran out at coefficients of about {digits.with_noun("digit")}."
}

// Writes "3*x - y = 0" from coefficients that aren't zero, and what each multiplies.
fn equation(terms: [(Integer, Text)]) -> Text {
  var text = ""
  for (coefficient, factor) in terms {
    if not text.is_empty() {
      text.add(if coefficient.negative { " - " } else { " + " })
    } else if coefficient.negative {
      text.add("-")
    }

    size = coefficient.magnitude.decimal()
    text.add(if factor == "1" { size } else if size == "1" { factor } else { "{size}*{factor}" })
  }

  "{text} = 0"
}

// A name such as "1+pi" needs parentheses to be multiplied or subtracted.
fn as_factor(name: Str) -> Text {
  if name.has('+') or name.has('-') or name.has(' ') { "({name})" } else { name }
}

// A name such as "pi/4" or "2pi" needs parentheses to be raised to a power.
fn as_base(name: Str) -> Text {
  is_product = name.has('*') or name.has('/') or name.has('^') or name.bytes[0].is_digit()
  if is_product { "({name})" } else { as_factor(name) }
}
