// Some numbers can hide a relation among others. So if a step finds nothing, parts of its group are
// searched apart. The other numbers stay in the later steps.
part of step

// Numbers within about six digits of each other are alike in size.
const alike_bits = 20.0

// If the step found nothing, returns what's found among numbers of one size, or else among the
// whole numbers.
pub fn or_apart(take step: Step, group: Group) -> Step {
  by_size = or_by_size(step, group)
  if by_size.outcome is not :nothing(_) { return by_size }
  among_whole_numbers(group) else by_size
}

// Returns the larger numbers and the smallest, if the smallest are tiny enough to do harm. A group
// of one is left out.
pub fn groups_by_size(group: Group) -> List<Group> {
  seen = group.seen
  noise = seen.values.filter(each => not each.is_exact()).map(each => each.radius_log2()).max()
    else return []
  sizes = seen.values.map(each => interval.log2(each.center.magnitude))
  [smallest, .., largest] = sizes.sorted_by(size => size) else panic("a search has two numbers")
  limit = smallest + alike_bits
  if largest <= limit or smallest > (largest + noise) / 2.0 + alike_bits { return [] }

  larger = positions_where(sizes, size => size > limit)
  tiny = positions_where(sizes, size => size <= limit)
  [larger, tiny]
    .filter(chosen => chosen.size >= 2)
    .map(chosen => group.among(chosen.map(k => group.positions[k])))
}

// A tiny number can spoil a search among larger ones. The search adds multiples of it to a true
// relation, to cancel what's only uncertainty, or its combinations grow so long that they cancel by
// chance.
fn or_by_size(take step: Step, group: Group) -> Step {
  :nothing(first) = step.outcome else return step
  var nothing = first
  for alike in groups_by_size(group) {
    other = usual_step(alike)
    :nothing(there) = other.outcome else return Step { ..other, clearance: 0.0 }

    // Multiples of a tiny number count toward the first search's reach, so that can be too high.
    nothing.reach = min(nothing.reach, there.reach)
    nothing.is_in_doubt |= there.is_in_doubt
    step.clearance = min(step.clearance, other.clearance)
    step.set_aside = step.set_aside else other.set_aside
  }

  Step { ..step, outcome: :nothing(nothing) }
}

// A decimal's uncertainty can swamp large whole numbers too.
fn among_whole_numbers(group: Group) -> Step? {
  positions = group.positions.filter(i => group.input[i].seen.is_exact())
  if positions.size < 2 or positions.size == group.size() { return none }
  wholes = group.among(positions)
  found = wholes.seen.propose().candidate
  if not evidence.is_surprisingly_small(found.coefficients, wholes.seen.values) { return none }
  step = try found_step(Proposal.of_search(found), wholes)
  if step.outcome is :relation(_) { step } else { none }
}
