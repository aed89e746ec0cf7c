// Finds a formula for one number, the unknown, in the others. The unknown is always the first
// subject, and 1 is the second.
part of discover

// Returns a formula, or else a near miss that has the unknown, or else that there's neither.
pub fn identify(subjects: [Subject]) -> Finding {
  require subjects.size >= 2

  unknown = subjects[0].constant.name
  findings = linear_relations(subjects).filter(finding => is_about(finding, unknown))
  if findings.first() is some(:linear(relation, support)) { return :formula(relation, support) }
  if findings.first_where(finding => finding is :near_miss(..)) is some(missed) { return missed }
  [:no_relation(_, reach), ..] = findings else panic("every number is in a finding")
  :no_formula(unknown, subjects[1..].map(subject => subject.constant.name), reach)
}

fn is_about(finding: Finding, name: Str) -> Bool {
  match finding {
    :linear(relation, _) => relation.terms.any(term => term.constant.name == name)
    :near_miss(names, _) | :no_relation(names, _) => names.has(name)
    else => false
  }
}
