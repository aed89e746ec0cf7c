// After each relation, one of its numbers is set aside, since the others account for it, and the
// search starts again.
part of linear

// A full search of more numbers than this is too slow to run for each of many relations.
const long_list = 50

// How many of them a long list gets, before the lean search is tried in their place.
const most_full_searches = 3

fn steps_setting_aside(input: [Subject], take left: List<Int>) -> List<Step> {
  var steps = List<Step>(), has_many = false, full_searches = 0
  while left.size >= 2 {
    // Where a shortcut has failed, there are usually many small relations, and it's quickest to
    // look for them briefly. The order of these attempts makes no difference to what's found.
    if has_many {
      for step in take brief_steps(input, left) {
        steps.push(step)
        gone = step.set_aside else return steps
        left.retain(i => i != gone)
      }

      if left.size < 2 { break }
    }

    group = Group(input, left)
    is_hurried = left.size > long_list and full_searches >= most_full_searches
    if is_hurried and lean_step(group) is some(step) {
      steps.push(step)
      gone = step.set_aside else break
      left.retain(i => i != gone)
      continue
    }

    (step, was_quick) = next_step(group, steps.is_empty(), has_many)
    has_many = not was_quick
    full_searches += Int(has_many)
    steps.push(step)
    gone = step.set_aside else break
    left.retain(i => i != gone)
  }

  steps
}

// Also returns whether a shortcut was enough.
fn next_step(group: Group, is_first: Bool, has_many: Bool) -> (Step, Bool) {
  quick = step_by_shortcut(group, is_first)
  step =
    quick else step_from(if has_many { group.seen.search() } else { group.seen.propose() }, group)
  (or_by_size(step, group), quick is not none)
}

// Of several relations, it may come to another than the full search would, but any will do.
fn lean_step(group: Group) -> Step? {
  proposal = Proposal.of_search(try group.seen.lean_search())
  step = try found_step(proposal, group)
  if step.outcome is :relation(_) and proposal.margin.is_enough_alone() { step } else { none }
}

// How many searches are started together, each on a guess at what those before it will set aside.
const lookahead = 9

// Takes steps for as long as a brief search is enough.
fn brief_steps(input: [Subject], left: [Int]) -> List<Step> {
  var steps = List<Step>(), kept = copy left

  // Each item has the positions of the numbers that one search will be among.
  var plan: List<List<Int>> = [kept]
  loop {
    // The first pass makes the next plan, and the others carry out this one.
    var taken = List<Step?>.filled(plan.size + 1, none)
    var next_plans = List.filled(plan.size + 1, List<List<Int>>())
    parallel.each_index(plan.size + 1, k => {
      if k == 0 {
        next_plans[k] = guess_ahead(input, plan[plan.size - 1])
      } else {
        taken[k] = brief_step(Group(input, plan[k - 1]))
      }
    })

    for k, guessed in plan {
      if guessed != kept { break }
      step = taken[k + 1] else return steps
      steps.push(step)
      gone = step.set_aside else return steps
      kept.retain(i => i != gone)
      if kept.size < 2 { return steps }
    }

    plan = if next_plans[0].first() == kept { next_plans[0] } else { [kept] }
  }
}

fn brief_step(group: Group) -> Step? {
  or_by_size(step_from(try group.seen.search_briefly(), group), group)
}

// Returns the positions that may be kept after each of the next steps.
fn guess_ahead(input: [Subject], kept: [Int]) -> List<List<Int>> {
  gone = Searched.of(kept.map(i => input[i])).guess_set_aside(lookahead).map(at => kept[at])
  List.filled_by(gone.size, k => kept.filter(i => not gone[..=k].has(i)))
}
