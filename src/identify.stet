// Finds a formula for one number, the unknown, in the others. The unknown is always the first
// subject, and 1 is the second.
part of linear

spec fn starts_with(relation: LinearRelation, subject: Subject) -> Bool {
  relation.terms.first() is some(term) and term.constant == subject.constant
}

// Returns a formula, or else a near miss that has the unknown, or else that there's neither.
pub fn identify(subjects: [Subject]) -> Finding {
  require subjects.size >= 2
  claim if result is :formula(relation, _) { starts_with(relation, subjects[0]) }

  var accounts = Accounts(subjects), missed: Finding? = none, reach: Int? = none
  all = all_positions(subjects.size)
  usable = all.filter(i => not accounts.found_together.has(i))

  // Fewer numbers need fewer digits, but leaving some out can make the relation far larger.
  lists: List<List<Int>> = if usable == all { [all] } else { [usable, all] }
  for positions in lists {
    invariant missed is not some(:formula(..))

    among = positions.map(i => subjects[i])
    for size in 0..=largest_group + 1 {
      found = if size <= largest_group { among_groups(among, size) } else { about_first(among) }
      findings = found.filter(finding => not is_contrived(finding, subjects))
      if accounts.first_formula(findings, subjects) is some(formula) { return formula }
      missed = missed else findings.first_where(finding => finding is :near_miss(..))
      reach = findings.filter_map(finding => reach_of(finding)).first()
    }
  }

  // There's no reach yet if the search ended in a relation that couldn't be shown.
  missed else :no_formula(
    subjects[0].constant.name,
    subjects[1..].map(subject => subject.constant.name),
    reach else digits_covered(Searched.of(subjects).propose()),
  )
}

// Returns what `linear` would say of the first number.
fn about_first(subjects: [Subject]) -> List<Finding> {
  linear_relations(subjects).filter(finding => is_about(finding, subjects[0].constant.name))
}

fn is_about(finding: Finding, name: Str) -> Bool {
  match finding {
    :linear(relation, _) => relation.terms.any(term => term.constant.name == name)
    :near_miss(names, _, _) | :no_relation(names, _) => names.has(name)
    else => false
  }
}

fn is_contrived(finding: Finding, subjects: [Subject]) -> Bool {
  match finding {
    :linear(relation, _) => evidence.is_contrived(
      relation.terms.map(term => term.coefficient),
      at_common_scale(relation.terms.map(term => term.constant.value)),
    )
    :near_miss(names, _, coefficients) => evidence.is_contrived(
      coefficients,
      Searched.of(subjects.filter(subject => names.has(subject.constant.name))).values,
    )
    else => false
  }
}

fn reach_of(finding: Finding) -> Int? {
  :no_relation(_, reach) = finding else return none
  reach
}
