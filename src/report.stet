// Puts findings into words.
import ./equation { linear_sum, polynomial_sum, solved_for_first }
import ./evidence { Support }
import ./finding { Finding }

const caveat = "This is not proof that no relation exists. More digits may reveal one."

// Returns a finding's lines, without a final newline.
pub fn describe(finding: Finding) -> Text {
  claim match finding {
    :linear(relation, _) => result.bytes.starts_with(linear_sum(relation.terms) + " = 0\n".bytes)
    :polynomial(relation, _) => result.bytes.starts_with(
      polynomial_sum(relation.coefficients, relation.root.name, 0) + " = 0\n".bytes
    )
    :formula(relation, _) => result.bytes.starts_with(solved_for_first(relation.terms) + "\n".bytes)
    else => result.starts_with("No ") and result.ends_with(caveat)
  }

  match finding {
    :linear(relation, support) =>
      "{equation.linear(relation.terms)} = 0\n  {describe_support(support)}"
    :polynomial(relation, support) => "{equation.polynomial(relation.coefficients, relation.root.name)} = 0\n  {describe_support(support)}"
    :formula(relation, support) =>
      "{equation.formula(relation.terms)}\n  {describe_support(support)}"
    :near_miss(names, digits, _) => "No relation confirmed for {names.join(", ")}.\n"
      + "  A candidate fits {digits} searched digits, but the withheld digits refute it.\n"
      + "  Check that the last digits supplied are right.\n  {caveat}"
    :no_relation(names, reach) => "No convincing relation found among {names.join(", ")}.\n"
      + "  {describe_reach(reach)}\n  {caveat}"
    :no_polynomial(name, degree, reach) =>
      "No convincing polynomial found for {name}, up to degree {degree}.\n"
        + "  {describe_reach(reach)}\n  {caveat}"
    :no_formula(name, list, reach) => "No formula found for {name}.\n  Tried {list.join(", ")}.\n"
      + "  {describe_reach(reach)}\n  {caveat}"
  }
}

fn describe_support(support: Support) -> Text {
  match support {
    :exact => "Exact: it involves only whole numbers."
    :digits(total, withheld) => "Candidate supported by {total.with_noun("digit")}, {withheld} of them withheld from the search."
  }
}

fn describe_reach(digits: Int) -> Text {
  if digits == 0 {
    return "The digits ran out before even the smallest coefficients were covered."
  }

  "The digits ran out at coefficients of about {digits.with_noun("digit")}."
}
