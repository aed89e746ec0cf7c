// Setting a number aside makes the other relations that it was in larger. After a few dense ones,
// the next can be too large to find, though the digits were plenty for all of them. So wherever
// that could have happened, the numbers are searched once more with none set aside.
//
// So they are if a candidate fits every digit and yet doesn't convince. The search may have dropped
// to it from another relation, which is no drop at all, and a second look measures that properly.
part of discover

import ./elimination { Elimination }
import ./forecast

// There's no second look if the first has covered this much of the digits that it could.
const enough_coverage = 0.8

// Which of a relation's numbers to set aside.
type Choice = simplest | least_precise

// What the searches so far have settled. The positions are those of the input.
type Progress {
  findings: List<Finding> = [],
  shown: Elimination,
  // The numbers that haven't been set aside.
  left: List<Int>,
  // A relation of up to about this many bits would follow from those shown.
  covered: F64 = 0.0,
  // The numbers that each second look has been among.
  looked_among: Set<List<Int>> = Set(),
  // The near misses that have been reported.
  near_misses: List<Proposal> = [],
  // Whether to look past combinations that nearly cancel, and whether that has found anything.
  looks_coarsely: Bool,
  has_found_coarsely: Bool = false,
}

fn search_all(subjects: [Subject], looks_coarsely: Bool) -> Progress {
  left = all_positions(subjects.size)
  var progress = Progress { shown: Elimination(subjects.size), left, looks_coarsely }
  while progress.search_left(subjects) {}
  progress
}

// Searches the numbers that are left. Returns true if a hidden relation has set more of them aside,
// so that the rest have to be searched again.
fn Progress.search_left(edit self, subjects: [Subject]) -> Bool {
  for step in take steps_setting_aside(@left.map(i => subjects[i])) {
    if step.clearance > 0.0 { @covered = max(@covered, step.clearance - @shown.growth()) }
    if @looks_coarsely and @find_hidden(step, subjects) { return true }
    if step.finding is :no_relation(..)
        and @look_again(@worth_searching(subjects), step.is_in_doubt, subjects) {
      return true
    }

    if @record(step, subjects) { return true }
  }

  false
}

// Returns whether the step has set aside more than its own number.
fn Progress.record(edit self, step: Step, subjects: [Subject]) -> Bool {
  coefficients = spread(step.coefficients, @left, subjects.size)
  if step.set_aside is some(at) {
    position = @left.remove(at)
    if step.finding.is_relation() { @shown.add(coefficients, position) }
  }

  count = @left.size
  is_combined = step.finding is :near_miss(..)
    and step.margin is some(margin)
    and @combine(Proposal { coefficients, margin }, subjects)
  if not is_combined { @findings.push(step.finding) }
  @left.size < count
}

// Adds the relations that have been hidden, and returns whether there were any.
fn Progress.look_again(
  edit self,
  positions: [Int],
  is_in_doubt: Bool,
  subjects: [Subject],
) -> Bool {
  if not is_in_doubt and positions.all(i => @left.has(i)) { return false }
  seen = Searched.of(positions.map(i => subjects[i]))
  if (is_in_doubt or not @has_covered(seen)) and @look_among(positions, seen, subjects) {
    return true
  }

  for group in groups_by_size(seen) {
    if @look_again(group.map(at => positions[at]), is_in_doubt, subjects) { return true }
  }

  false
}

fn Progress.look_among(edit self, positions: [Int], seen: Searched, subjects: [Subject]) -> Bool {
  if @looked_among.has(positions) { return false }
  @looked_among.add(copy positions)

  var has_found = false
  for found in take seen.search_onward() {
    if @show_if_new(Proposal.of_search(found), positions, subjects, seen) { has_found = true }
  }

  has_found
}

fn Progress.has_covered(self, seen: Searched) -> Bool {
  expected = forecast.of_values(seen.values)
  @covered >= enough_coverage * (expected.norm - expected.tilt())
}

// Shows a candidate among the numbers at these positions, if it's confirmed and convincing, and
// doesn't follow from the relations already shown.
fn Progress.show_if_new(
  edit self,
  found: Proposal,
  positions: [Int],
  subjects: [Subject],
  seen: Searched,
  choice: Choice = :simplest,
) -> Bool {
  proposal = Proposal { ..found, coefficients: with_first_positive(found.coefficients) }
  finding = judge_linear(proposal, positions.map(i => subjects[i]), seen) else return false
  rest = @shown.apply(spread(proposal.coefficients, positions, subjects.size))
  involved = involved_in(rest)
  if involved.is_empty() { return false }

  // A coincidence among tiny numbers can hide in the uncertainty of a relation that's known.
  if confirm_linear(rest, subjects) is none { return false }

  // If it needs a number that was dropped for another reason, it accounts for none of those left.
  choices = if choice is :least_precise { least_precise(subjects, involved) } else { copy involved }
  position = involved.first_where(i => not @left.has(i)) else simplest(subjects, choices, rest)
  @shown.add(rest, position)
  @left.retain(i => i != position)
  @findings.push(finding)
  true
}

// Returns the numbers that are left and those that relations account for, apart from any that's so
// short that it would stop the search.
fn Progress.worth_searching(self, subjects: [Subject]) -> List<Int> {
  decimals = @left.filter(i => not subjects[i].seen.is_exact())
  solved = @shown.positions().filter(i => {
    subjects[i].seen.is_exact() or not decimals.all(k => is_much_shorter(subjects[i], subjects[k]))
  })

  (@left + solved).sorted()
}

// Turns coefficients for the numbers at these positions into coefficients for all of them.
fn spread(coefficients: [Integer], positions: [Int], count: Size) -> List<Integer> {
  var all = List.filled(count, Integer.from_int(0))
  for k, coefficient in coefficients { all[positions[k]] = coefficient }
  all
}
