// Searches a number's powers for a polynomial that it satisfies.
import ./confirm
import ./evidence
import ./finding { Finding }
import ./input { Constant }
import ./pslq { Candidate }
import ./reach { certain_reach, digits_covered }
import ./row { with_first_positive }
import ./shortcut { Degrees, Outlook }
import ./subject { Searched, Subject }

// Each degree is tried in turn, so that the first one found isn't a multiple of a simpler one.
pub fn polynomial_relation(subject: Subject, max_degree: Int) -> Finding {
  require max_degree >= 1

  // With less than a digit for each coefficient, there's nothing more to learn.
  highest = min(max_degree, subject.digits)
  var degrees = Degrees(subject, highest)

  // A near miss doesn't end the search. Roots of small polynomials are just the numbers that tend
  // to have unusually close approximations of a lower degree.
  var near_miss: Finding? = none
  for degree in 1..highest {
    outlook = degrees.next()
    if outlook is :nothing(_) { continue }
    finding = search_degree(subject, degree, outlook)
    if finding.is_relation() { return finding }
    if finding is :near_miss(..) and near_miss is none { near_miss = finding }
  }

  outlook = degrees.next()
  last: Finding = match certain_reach(outlook) {
    some(reach) => :no_polynomial(subject.constant.name, highest, reach)
    none => search_degree(subject, highest, outlook)
  }

  if last.is_relation() { last } else { near_miss else last }
}

fn search_degree(subject: Subject, degree: Size, outlook: Outlook) -> Finding {
  seen = Searched.of_powers(subject, degree)
  if outlook.confirmed(() => seen.lean_search()) is some(candidate)
      and report_polynomial(first_positive(candidate), subject, seen) is some(finding) {
    return finding
  }

  ending = seen.propose()
  report_polynomial(first_positive(ending.candidate), subject, seen)
    else :no_polynomial(subject.constant.name, degree, digits_covered(ending))
}

// Returns the polynomial or the near miss that a candidate amounts to, if either.
fn report_polynomial(candidate: Candidate, subject: Subject, seen: Searched) -> Finding? {
  if judge_polynomial(candidate, subject.constant, seen) is some(finding) { return finding }

  // The terms can cancel with no root among the searched digits, and that isn't a near miss.
  digits = try evidence.polynomial_near_miss(candidate, seen.values)
  if not confirm.has_root(candidate.coefficients, subject.seen) { return none }
  :near_miss([subject.constant.name], digits, candidate.coefficients)
}

fn judge_polynomial(candidate: Candidate, root: Constant, seen: Searched) -> Finding? {
  coefficients = candidate.coefficients
  relation = try confirm.polynomial(coefficients, root)
  supplied = root.value.powers(seen.values.size - 1)
  support = try evidence.polynomial_support(candidate, supplied, seen.values)
  :polynomial(relation, support)
}

fn first_positive(candidate: Candidate) -> Candidate {
  Candidate { ..candidate, coefficients: with_first_positive(candidate.coefficients) }
}
