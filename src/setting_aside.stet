// After each relation, one of its numbers is set aside, since the others account for it, and the
// search starts again.
part of linear

// A full search of more numbers than this is too slow to run for each of many relations.
const long_list = 50

// How many of them a long list gets, before the lean search is tried in their place.
const most_full_searches = 3

fn steps_setting_aside(take subjects: List<Subject>) -> List<Step> {
  var steps = List<Step>(), has_many = false, full_searches = 0
  while subjects.size >= 2 {
    // Where a shortcut has failed, there are usually many small relations, and it's quickest to
    // look for them briefly. The order of these attempts makes no difference to what's found.
    if has_many {
      for step in take brief_steps(subjects) {
        steps.push(step)
        _ = subjects.remove(step.set_aside else return steps)
      }

      if subjects.size < 2 { break }
    }

    is_hurried = subjects.size > long_list and full_searches >= most_full_searches
    if is_hurried and lean_step(subjects) is some(step) {
      steps.push(step)
      _ = subjects.remove(step.set_aside else break)
      continue
    }

    (step, was_quick) = next_step(subjects, steps.is_empty(), has_many)
    has_many = not was_quick
    full_searches += Int(has_many)
    steps.push(step)
    _ = subjects.remove(step.set_aside else break)
  }

  steps
}

// Also returns whether a shortcut was enough.
fn next_step(subjects: [Subject], is_first: Bool, has_many: Bool) -> (Step, Bool) {
  seen = Searched.of(subjects)
  quick = step_by_shortcut(subjects, seen, is_first)
  step = quick else step_from(if has_many { seen.search() } else { seen.propose() }, subjects, seen)
  (or_by_size(step, subjects, seen), quick is not none)
}

// Of several relations, it may come to another than the full search would, but any will do.
fn lean_step(subjects: [Subject]) -> Step? {
  seen = Searched.of(subjects)
  step = try found_step(Proposal.of_search(try seen.lean_search()), subjects, seen)
  if step.finding.is_relation() and step.margin?.is_enough_alone() == true { step } else { none }
}

// How many searches are started together, each on a guess at what those before it will set aside.
const lookahead = 9

// Takes steps for as long as a brief search is enough.
fn brief_steps(subjects: [Subject]) -> List<Step> {
  var steps = List<Step>(), kept = all_positions(subjects.size)

  // Each item has the positions of the numbers that one search will be among.
  var plan: List<List<Int>> = [kept]
  loop {
    // The first pass makes the next plan, and the others carry out this one.
    var taken = List<Step?>.filled(plan.size + 1, none)
    var next_plans = List.filled(plan.size + 1, List<List<Int>>())
    parallel.each_index(plan.size + 1, k => {
      if k == 0 {
        next_plans[k] = guess_ahead(subjects, plan[plan.size - 1])
      } else {
        taken[k] = brief_step(plan[k - 1].map(i => subjects[i]))
      }
    })

    for k, guessed in plan {
      if guessed != kept { break }
      step = taken[k + 1] else return steps
      steps.push(step)
      _ = kept.remove(step.set_aside else return steps)
      if kept.size < 2 { return steps }
    }

    plan = if next_plans[0].first() == kept { next_plans[0] } else { [kept] }
  }
}

fn brief_step(subjects: [Subject]) -> Step? {
  seen = Searched.of(subjects)
  or_by_size(step_from(try seen.search_briefly(), subjects, seen), subjects, seen)
}

// Returns the positions that may be kept after each of the next steps.
fn guess_ahead(subjects: [Subject], kept: [Int]) -> List<List<Int>> {
  gone = Searched.of(kept.map(i => subjects[i])).guess_set_aside(lookahead).map(at => kept[at])
  List.filled_by(gone.size, k => kept.filter(i => not gone[..=k].has(i)))
}
