// One search among a group of numbers, and what it has found.
part apart

import parallel
import ./evidence { Proposal }
import ./group { Group }
import ./interval { digits_per_bit }
import ./lengths { much_shorter, simplest, spoiler }
import ./outcome { Nothing, Outcome, as_relation_or_near_miss, confirm_row }
import ./positions { positions_where }
import ./pslq { Ending }
import ./reach { certain_reach, digits_covered }
import ./row { involved_in }
import ./shortcut

pub data Step {
  outcome: Outcome,
  // The number that the next search should leave out, if there's to be another.
  set_aside: Int?,
  // The search has shown that there's no other relation of up to about this many bits.
  clearance: F64 = 0.0,
}

pub fn step_from(ending: Ending, group: Group) -> Step {
  if found_step(Proposal.of_search(ending.candidate), group) is some(step) { return step }

  row = group.row_for(ending.candidate.coefficients)
  is_in_doubt = confirm_row(row, group.input) is not none
  Step {
    outcome: :nothing(Nothing {
      among: group.positions,
      reach: digits_covered(ending),
      is_in_doubt,
    }),
    set_aside: spoiler(row, is_in_doubt, group),
    clearance: ending.reach / digits_per_bit,
  }
}

// Returns the step for a candidate that's a relation or a near miss.
pub fn found_step(proposal: Proposal, group: Group) -> Step? {
  outcome = try as_relation_or_near_miss(proposal, group)
  row = group.row_for(proposal.coefficients)
  involved = involved_in(row)
  Step {
    outcome,
    set_aside: much_shorter(involved, group) else simplest(involved, row, group.input),
  }
}

pub fn step_by_shortcut(group: Group, is_first: Bool) -> Step? {
  seen = group.seen
  if not shortcut.may_pay(seen.values) { return none }

  // The first search is the one that's likely to have a relation, so its lean search starts at
  // once.
  (outlook, guess) = parallel.both_complete(
    () => shortcut.linear(seen, group.supplied),
    () => if is_first { seen.lean_search() } else { none },
  )

  clearance = outlook.clearance()
  if outlook.confirmed(() => if is_first { guess } else { seen.lean_search() }) is some(candidate) {
    step = try found_step(Proposal.of_search(candidate), group)
    return Step { ..step, clearance }
  }

  // Which short number is set aside would depend on the coincidence that the search ends in.
  if much_shorter(group.positions, group) is not none { return none }
  nothing = Nothing { among: group.positions, reach: try certain_reach(outlook), is_ordinary: true }
  Step { outcome: :nothing(nothing), set_aside: none, clearance }
}

// Takes a step by a shortcut if it can, and otherwise by the full search.
fn usual_step(group: Group) -> Step {
  or_apart(
    step_by_shortcut(group, is_first: false) else step_from(group.seen.propose(), group),
    group,
  )
}

pub fn brief_step(group: Group) -> Step? {
  or_apart(step_from(try group.seen.search_briefly(), group), group)
}

// Of several relations, it may come to another than the full search would, but any will do.
pub fn lean_step(group: Group) -> Step? {
  proposal = Proposal.of_search(try group.seen.lean_search())
  step = try found_step(proposal, group)
  if step.outcome is :relation(_) and proposal.margin.is_enough_alone() { step } else { none }
}
