// One search among a group of numbers, and what it has found.
part of linear

// What one search found, and which number the next should leave out, if there's to be another.
type Step {
  finding: Finding,
  set_aside: Int?,
  row: Row = [],
  margin: Margin? = none,
  // The search has shown that there's no other relation of up to about this many bits.
  clearance: F64 = 0.0,
  // The bound has shown that no combination cancels better than chance.
  is_ordinary: Bool = false,
  // The candidate fitted every digit, and was left out all the same.
  is_in_doubt: Bool = false,
}

fn step_from(ending: Ending, group: Group) -> Step {
  if found_step(Proposal.of_search(ending.candidate), group) is some(step) { return step }

  row = group.row_for(ending.candidate.coefficients)
  is_in_doubt = confirm_row(row, group.input) is not none
  Step {
    finding: no_relation(group, digits_covered(ending)),
    set_aside: spoiler(row, is_in_doubt, group),
    clearance: ending.reach / digits_per_bit,
    is_in_doubt,
  }
}

// Returns the step for a candidate that's a relation or a near miss.
fn found_step(found: Proposal, group: Group) -> Step? {
  proposal = Proposal { ..found, coefficients: with_first_positive(found.coefficients) }
  row = group.row_for(proposal.coefficients)
  involved = involved_in(row)
  set_aside = much_shorter(involved, group) else simplest(involved, row, group.input)
  if judge_linear(proposal, group) is some(finding) {
    return Step { finding, set_aside, row, margin: found.margin }
  }

  digits = try evidence.linear_near_miss(proposal, group.seen.values)
  names = involved.map(i => group.input[i].constant.name)
  Step {
    finding: :near_miss(names, digits, involved.map(i => row[i])),
    set_aside,
    row,
    margin: found.margin,
  }
}

fn step_by_shortcut(group: Group, is_first: Bool) -> Step? {
  seen = group.seen
  if not shortcut.may_pay(seen.values) { return none }

  // The first search is the one that's likely to have a relation, so its lean search starts at
  // once.
  (outlook, guess) = parallel.both_complete(
    () => shortcut.linear(seen, group.supplied),
    () => if is_first { seen.lean_search() } else { none },
  )

  clearance = outlook.clearance()
  if outlook.confirmed(() => if is_first { guess } else { seen.lean_search() }) is some(candidate) {
    step = try found_step(Proposal.of_search(candidate), group)
    return Step { ..step, clearance }
  }

  // Which short number is set aside would depend on the coincidence that the search ends in.
  if much_shorter(group.positions, group) is not none { return none }
  finding = no_relation(group, try certain_reach(outlook))
  Step { finding, set_aside: none, clearance, is_ordinary: true }
}

fn no_relation(group: Group, reach: Int) -> Finding {
  :no_relation(group.positions.map(i => group.input[i].constant.name), reach)
}

fn confirm_row(row: [Integer], input: [Subject]) -> LinearRelation? {
  claim if result is some(relation) and input.size > 0 and not row[0].is_zero() {
    starts_with(relation, input[0])
  }

  var terms = List<Term>()
  for i, subject in input {
    invariant if i == 0 {
      terms.is_empty()
    } else {
      row[0].is_zero() or (terms.size > 0 and terms[0].constant == input[0].constant)
    }

    if not row[i].is_zero() {
      terms.push(Term { coefficient: row[i], constant: subject.constant })
    }
  }

  confirm.linear(terms)
}

fn judge_linear(proposal: Proposal, group: Group) -> Finding? {
  relation = try confirm_row(group.row_for(proposal.coefficients), group.input)
  :linear(relation, try evidence.linear_support(proposal, group.supplied, group.seen.values))
}
