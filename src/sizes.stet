// A tiny number can spoil a search among larger ones. The search adds multiples of it to a true
// relation, to cancel what's only uncertainty, or its combinations grow so long that they cancel by
// chance. So if a search finds nothing, numbers of very different sizes are searched apart.
part of linear

// Numbers within about six digits of each other are alike in size.
const alike_bits = 20.0

// Returns the positions of the larger numbers, and those of the smallest, if the smallest are tiny
// enough to do harm. A group of one is left out.
fn groups_by_size(seen: Searched) -> List<List<Int>> {
  noise = seen.values.filter(each => not each.is_exact()).map(each => each.radius_log2()).max()
    else return []
  sizes = seen.values.map(each => interval.log2(each.center.magnitude))
  [smallest, .., largest] = sizes.sorted_by(size => size) else panic("a search has two numbers")
  limit = smallest + alike_bits
  if largest <= limit or smallest > (largest + noise) / 2.0 + alike_bits { return [] }

  larger = positions_where(sizes, size => size > limit)
  tiny = positions_where(sizes, size => size <= limit)
  [larger, tiny].filter(group => group.size >= 2)
}

// If the step found nothing, returns what's found in a group of one size. The other numbers stay
// in the later searches.
fn or_by_size(take step: Step, subjects: [Subject], seen: Searched) -> Step {
  :no_relation(_, first_reach) = step.finding else return step
  var reach = first_reach
  for group in groups_by_size(seen) {
    (other, _) = next_step(group.map(i => subjects[i]), is_first: false, has_many: false)
    :no_relation(_, other_reach) = other.finding else return other.for_all(group, subjects.size)

    // Multiples of a tiny number count toward the first search's reach, so that can be too high.
    reach = min(reach, other_reach)
    step.clearance = min(step.clearance, other.clearance)
    step.set_aside = step.set_aside else other.set_aside.map(at => group[at])
    step.is_in_doubt |= other.is_in_doubt
  }

  among_whole_numbers(subjects) else Step { ..step, finding: no_relation(subjects, reach) }
}

// A decimal's uncertainty can swamp large whole numbers too.
fn among_whole_numbers(subjects: [Subject]) -> Step? {
  group = positions_where(subjects, subject => subject.seen.is_exact())
  if group.size < 2 or group.size == subjects.size { return none }
  wholes = group.map(i => subjects[i])
  seen = Searched.of(wholes)
  step = try found_step(Proposal.of_search(seen.propose().candidate), wholes, seen)
  if not step.finding.is_relation() { return none }
  if not evidence.is_surprisingly_small(step.coefficients, seen.values) { return none }
  step.for_all(group, subjects.size)
}

// Turns a step among the numbers at these positions into one among all of them.
fn Step.for_all(self, group: [Int], count: Size) -> Step {
  Step {
    finding: @finding,
    set_aside: @set_aside.map(at => group[at]),
    coefficients: spread(@coefficients, group, count),
    margin: @margin,
  }
}
