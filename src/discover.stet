// Runs the search on the digits that aren't withheld, and checks what it proposes against them all.
part accounts, identify, near_cancelling, near_misses, second_look, sizes, small_groups, smallest

import big { Integer }
import parallel
import ./confirm { LinearRelation, Term }
import ./evidence { Margin, Proposal }
import ./finding { Finding }
import ./interval { Interval, at_common_scale, digits_per_bit }
import ./positions { all_positions, positions_where }
import ./pslq { Ending }
import ./reach { certain_reach, digits_covered }
import ./row { involved_in, is_all_zero, with_first_positive, without_number }
import ./shortcut
import ./subject { Searched, Subject }

// Looks for independent relations among the numbers.
pub fn linear_relations(subjects: [Subject]) -> List<Finding> {
  progress = search_all(subjects, looks_coarsely: true)
  findings = smallest_first(progress.findings, subjects)
  if not progress.has_found_coarsely { return findings }

  // Coarse searches have fewer digits to go on, so they can also do worse.
  plain = smallest_first(search_all(subjects, looks_coarsely: false).findings, subjects)
  if is_better(findings, plain, subjects) { findings } else { plain }
}

// A full search of more numbers than this is too slow to run for each of many relations.
const long_list = 50

// How many of them a long list gets, before the lean search is tried in their place.
const most_full_searches = 3

// After each relation, one of its numbers is set aside, since the others account for it, and the
// search starts again.
fn steps_setting_aside(take subjects: List<Subject>) -> List<Step> {
  var steps = List<Step>(), has_many = false, full_searches = 0
  while subjects.size >= 2 {
    // Where a shortcut has failed, there are usually many small relations, and it's quickest to
    // look for them briefly. The order of these attempts makes no difference to what's found.
    if has_many {
      for step in take brief_steps(subjects) {
        steps.push(step)
        _ = subjects.remove(step.set_aside else return steps)
      }

      if subjects.size < 2 { break }
    }

    is_hurried = subjects.size > long_list and full_searches >= most_full_searches
    if is_hurried and lean_step(subjects) is some(step) {
      steps.push(step)
      _ = subjects.remove(step.set_aside else break)
      continue
    }

    (step, was_quick) = next_step(subjects, steps.is_empty(), has_many)
    has_many = not was_quick
    full_searches += Int(has_many)
    steps.push(step)
    _ = subjects.remove(step.set_aside else break)
  }

  steps
}

// Also returns whether a shortcut was enough.
fn next_step(subjects: [Subject], is_first: Bool, has_many: Bool) -> (Step, Bool) {
  seen = Searched.of(subjects)
  quick = step_by_shortcut(subjects, seen, is_first)
  step = quick else step_from(if has_many { seen.search() } else { seen.propose() }, subjects, seen)
  (or_by_size(step, subjects, seen), quick is not none)
}

// Of several relations, it may come to another than the full search would, but any will do.
fn lean_step(subjects: [Subject]) -> Step? {
  seen = Searched.of(subjects)
  step = try found_step(Proposal.of_search(try seen.lean_search()), subjects, seen)
  if step.finding.is_relation() and step.margin?.is_enough_alone() == true { step } else { none }
}

// How many searches are started together, each on a guess at what those before it will set aside.
const lookahead = 9

// Takes steps for as long as a brief search is enough.
fn brief_steps(subjects: [Subject]) -> List<Step> {
  var steps = List<Step>(), kept = all_positions(subjects.size)

  // Each item has the positions of the numbers that one search will be among.
  var plan: List<List<Int>> = [kept]
  loop {
    // The first pass makes the next plan, and the others carry out this one.
    var taken = List<Step?>.filled(plan.size + 1, none)
    var next_plans = List.filled(plan.size + 1, List<List<Int>>())
    parallel.each_index(plan.size + 1, k => {
      if k == 0 {
        next_plans[k] = guess_ahead(subjects, plan[plan.size - 1])
      } else {
        taken[k] = brief_step(plan[k - 1].map(i => subjects[i]))
      }
    })

    for k, guessed in plan {
      if guessed != kept { break }
      step = taken[k + 1] else return steps
      steps.push(step)
      _ = kept.remove(step.set_aside else return steps)
      if kept.size < 2 { return steps }
    }

    plan = if next_plans[0].first() == kept { next_plans[0] } else { [kept] }
  }
}

fn brief_step(subjects: [Subject]) -> Step? {
  seen = Searched.of(subjects)
  or_by_size(step_from(try seen.search_briefly(), subjects, seen), subjects, seen)
}

// Returns the positions that may be kept after each of the next steps.
fn guess_ahead(subjects: [Subject], kept: [Int]) -> List<List<Int>> {
  gone = Searched.of(kept.map(i => subjects[i])).guess_set_aside(lookahead).map(at => kept[at])
  List.filled_by(gone.size, k => kept.filter(i => not gone[..=k].has(i)))
}

// What one search found, and which number the next should leave out, if there's to be another.
type Step {
  finding: Finding,
  set_aside: Int?,
  coefficients: List<Integer> = [],
  margin: Margin? = none,
  // The search has shown that there's no other relation of up to about this many bits.
  clearance: F64 = 0.0,
  // The bound has shown that no combination cancels better than chance.
  is_ordinary: Bool = false,
  // The candidate fitted every digit, and was left out all the same.
  is_in_doubt: Bool = false,
}

fn step_from(ending: Ending, subjects: [Subject], seen: Searched) -> Step {
  if found_step(Proposal.of_search(ending.candidate), subjects, seen) is some(step) { return step }

  // If one short number stopped the search, the long ones can go further without it.
  coefficients = ending.candidate.coefficients
  finding = no_relation(subjects, digits_covered(ending))
  clearance = ending.reach / digits_per_bit
  is_in_doubt = confirm_linear(coefficients, subjects) is not none
  spoiler =
    much_shorter(subjects, involved_in(coefficients)) else short_bystander(coefficients, subjects)
  Step { finding, set_aside: spoiler, clearance, is_in_doubt }
}

// Returns the step for a candidate that's a relation or a near miss.
fn found_step(found: Proposal, subjects: [Subject], seen: Searched) -> Step? {
  coefficients = with_first_positive(found.coefficients)
  proposal = Proposal { ..found, coefficients }
  involved = involved_in(coefficients)
  set_aside = much_shorter(subjects, involved) else simplest(subjects, involved, coefficients)
  if judge_linear(proposal, subjects, seen) is some(finding) {
    return Step { finding, set_aside, coefficients, margin: found.margin }
  }

  digits = try evidence.linear_near_miss(proposal, seen.values)
  names = involved.map(i => subjects[i].constant.name)
  Step {
    finding: :near_miss(names, digits, involved.map(i => coefficients[i])),
    set_aside,
    coefficients,
    margin: found.margin,
  }
}

// A candidate can fit every digit and yet not convince, because a short number that it leaves out
// is tiny too, so that the search had little room to fall. Returns such a number.
fn short_bystander(coefficients: [Integer], subjects: [Subject]) -> Int? {
  short = try much_shorter(subjects, all_positions(subjects.size))
  _ = try confirm_linear(coefficients, subjects)
  short
}

fn step_by_shortcut(subjects: [Subject], seen: Searched, is_first: Bool) -> Step? {
  if not shortcut.may_pay(seen.values) { return none }
  supplied = at_common_scale(subjects.map(subject => subject.constant.value))

  // The first search is the one that's likely to have a relation, so its lean search starts at
  // once.
  (outlook, guess) = parallel.both_complete(
    () => shortcut.linear(seen, supplied),
    () => if is_first { seen.lean_search() } else { none },
  )

  clearance = outlook.clearance()
  if outlook.confirmed(() => if is_first { guess } else { seen.lean_search() }) is some(candidate) {
    step = try found_step(Proposal.of_search(candidate), subjects, seen)
    return Step { ..step, clearance }
  }

  // Which short number is set aside would depend on the coincidence that the search ends in.
  if much_shorter(subjects, all_positions(subjects.size)) is not none { return none }
  finding = no_relation(subjects, try certain_reach(outlook))
  Step { finding, set_aside: none, clearance, is_ordinary: true }
}

fn no_relation(subjects: [Subject], reach: Int) -> Finding {
  :no_relation(subjects.map(subject => subject.constant.name), reach)
}

fn confirm_linear(coefficients: [Integer], subjects: [Subject]) -> LinearRelation? {
  claim if result is some(relation) and subjects.size > 0 and not coefficients[0].is_zero() {
    starts_with(relation, subjects[0])
  }

  terms = List
    .filled_by(subjects.size, i => Term {
      coefficient: coefficients[i],
      constant: subjects[i].constant,
    })
    .filter(term => not term.coefficient.is_zero())
  confirm.linear(terms)
}

fn judge_linear(proposal: Proposal, subjects: [Subject], seen: Searched) -> Finding? {
  relation = try confirm_linear(proposal.coefficients, subjects)
  supplied = at_common_scale(subjects.map(subject => subject.constant.value))
  support = try evidence.linear_support(proposal, supplied, seen.values)
  :linear(relation, support)
}

// Returns the shortest of the involved decimals, if it's much shorter than another number.
fn much_shorter(subjects: [Subject], involved: [Int]) -> Int? {
  shortest =
    try involved.filter(i => not subjects[i].seen.is_exact()).min_by(i => subjects[i].digits)
  if subjects.any(other => is_much_shorter(subjects[shortest], other)) { shortest } else { none }
}

// Says whether another decimal has over twice as many digits. It's no more precise for being the
// larger, so only those count that are after its point, or below this number's first digit.
fn is_much_shorter(subject: Subject, other: Subject) -> Bool {
  if other.seen.is_exact() or other.digits <= 2 * subject.digits { return false }
  above = exponent_of(other) + 1 - max(exponent_of(subject), 0)
  other.digits - above > 2 * subject.digits
}

// Returns the power of ten of a number's first digit.
fn exponent_of(subject: Subject) -> Int {
  subject.seen.significant_digits() - 1 - subject.seen.places
}

// Setting aside the number with the smallest coefficient keeps the other relations small. Whole
// numbers are kept if possible, as they cost no precision.
fn simplest(subjects: [Subject], involved: [Int], coefficients: [Integer]) -> Int {
  involved.min_by(i => (subjects[i].seen.is_exact(), interval.log2(coefficients[i].magnitude)))
    else panic("a candidate has a term")
}
