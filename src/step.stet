// One search among some numbers, and what it has found.
part of linear

// What one search found, and which number the next should leave out, if there's to be another.
type Step {
  finding: Finding,
  set_aside: Int?,
  coefficients: List<Integer> = [],
  margin: Margin? = none,
  // The search has shown that there's no other relation of up to about this many bits.
  clearance: F64 = 0.0,
  // The bound has shown that no combination cancels better than chance.
  is_ordinary: Bool = false,
  // The candidate fitted every digit, and was left out all the same.
  is_in_doubt: Bool = false,
}

fn step_from(ending: Ending, subjects: [Subject], seen: Searched) -> Step {
  if found_step(Proposal.of_search(ending.candidate), subjects, seen) is some(step) { return step }

  // If one short number stopped the search, the long ones can go further without it.
  coefficients = ending.candidate.coefficients
  finding = no_relation(subjects, digits_covered(ending))
  clearance = ending.reach / digits_per_bit
  is_in_doubt = confirm_linear(coefficients, subjects) is not none
  spoiler =
    much_shorter(subjects, involved_in(coefficients)) else short_bystander(coefficients, subjects)
  Step { finding, set_aside: spoiler, clearance, is_in_doubt }
}

// Returns the step for a candidate that's a relation or a near miss.
fn found_step(found: Proposal, subjects: [Subject], seen: Searched) -> Step? {
  coefficients = with_first_positive(found.coefficients)
  proposal = Proposal { ..found, coefficients }
  involved = involved_in(coefficients)
  set_aside = much_shorter(subjects, involved) else simplest(subjects, involved, coefficients)
  if judge_linear(proposal, subjects, seen) is some(finding) {
    return Step { finding, set_aside, coefficients, margin: found.margin }
  }

  digits = try evidence.linear_near_miss(proposal, seen.values)
  names = involved.map(i => subjects[i].constant.name)
  Step {
    finding: :near_miss(names, digits, involved.map(i => coefficients[i])),
    set_aside,
    coefficients,
    margin: found.margin,
  }
}

// A candidate can fit every digit and yet not convince, because a short number that it leaves out
// is tiny too, so that the search had little room to fall. Returns such a number.
fn short_bystander(coefficients: [Integer], subjects: [Subject]) -> Int? {
  short = try much_shorter(subjects, all_positions(subjects.size))
  _ = try confirm_linear(coefficients, subjects)
  short
}

fn step_by_shortcut(subjects: [Subject], seen: Searched, is_first: Bool) -> Step? {
  if not shortcut.may_pay(seen.values) { return none }
  supplied = at_common_scale(subjects.map(subject => subject.constant.value))

  // The first search is the one that's likely to have a relation, so its lean search starts at
  // once.
  (outlook, guess) = parallel.both_complete(
    () => shortcut.linear(seen, supplied),
    () => if is_first { seen.lean_search() } else { none },
  )

  clearance = outlook.clearance()
  if outlook.confirmed(() => if is_first { guess } else { seen.lean_search() }) is some(candidate) {
    step = try found_step(Proposal.of_search(candidate), subjects, seen)
    return Step { ..step, clearance }
  }

  // Which short number is set aside would depend on the coincidence that the search ends in.
  if much_shorter(subjects, all_positions(subjects.size)) is not none { return none }
  finding = no_relation(subjects, try certain_reach(outlook))
  Step { finding, set_aside: none, clearance, is_ordinary: true }
}

fn no_relation(subjects: [Subject], reach: Int) -> Finding {
  :no_relation(subjects.map(subject => subject.constant.name), reach)
}

fn confirm_linear(coefficients: [Integer], subjects: [Subject]) -> LinearRelation? {
  claim if result is some(relation) and subjects.size > 0 and not coefficients[0].is_zero() {
    starts_with(relation, subjects[0])
  }

  terms = List
    .filled_by(subjects.size, i => Term {
      coefficient: coefficients[i],
      constant: subjects[i].constant,
    })
    .filter(term => not term.coefficient.is_zero())
  confirm.linear(terms)
}

fn judge_linear(proposal: Proposal, subjects: [Subject], seen: Searched) -> Finding? {
  relation = try confirm_linear(proposal.coefficients, subjects)
  supplied = at_common_scale(subjects.map(subject => subject.constant.value))
  support = try evidence.linear_support(proposal, supplied, seen.values)
  :linear(relation, support)
}
