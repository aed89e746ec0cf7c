// After each relation, one of its numbers is set aside, since the others account for it, and the
// search starts again. This module chooses which kind of search takes each of those steps.
//
// A shortcut or a brief search only stands in where it finds what the full search would. A lean
// step may come to another relation, so the order in which they're tried is part of the answer.
import parallel
import ./group { Group }
import ./pslq { Ending }
import ./step { Step, brief_step, lean_step, or_apart, step_by_shortcut, step_from }
import ./subject { Searched, Subject }

// A full search of more numbers than this is too slow to run for each of many relations.
pub const long_list = 50

// How many of them a long list gets, before the lean search is tried in their place.
const most_full_searches = 3

// How many brief searches are started together, each on a guess at what those before it will set
// aside.
const lookahead = 9

type Walk {
  input: [Subject],
  // The numbers for the next step. There are none after a step that sets nothing aside.
  left: List<Int>,
  steps: List<Step> = [],
  full_searches: Int = 0,
}

pub fn steps_setting_aside(input: [Subject], positions: [Int]) -> List<Step> {
  var walk = Walk { input, left: copy positions }
  while walk.goes_on() {
    group = Group(input, walk.left)
    if walk.try_lean_step(group) or walk.try_shortcut(group) { continue }
    walk.add_full_search(group.seen.propose(), group)
    walk.pass_many_relations()
  }

  walk.steps
}

// Where a shortcut has failed, there are usually many small relations, and it's quickest to look
// for them briefly. This goes on until a shortcut works again.
fn Walk.pass_many_relations(edit self) {
  loop {
    @add_brief_steps()
    if not @goes_on() { return }
    group = Group(@input, @left)
    if @try_lean_step(group) { continue }
    if @try_shortcut(group) { return }

    // A brief search of these numbers has just failed.
    @add_full_search(group.seen.search(), group)
  }
}

fn Walk.goes_on(self) -> Bool { @left.size >= 2 }

fn Walk.add(edit self, take step: Step) {
  match step.set_aside {
    some(position) => @left.retain(i => i != position)
    none => @left.clear()
  }

  @steps.push(step)
}

fn Walk.try_lean_step(edit self, group: Group) -> Bool {
  if group.size() <= long_list or @full_searches < most_full_searches { return false }
  @add(lean_step(group) else return false)
  true
}

fn Walk.try_shortcut(edit self, group: Group) -> Bool {
  step = step_by_shortcut(group, is_first: @steps.is_empty()) else return false
  @add(or_apart(step, group))
  true
}

fn Walk.add_full_search(edit self, ending: Ending, group: Group) {
  @full_searches += 1
  @add(or_apart(step_from(ending, group), group))
}

// Adds steps for as long as a brief search is enough.
fn Walk.add_brief_steps(edit self) {
  // Each item has the positions of the numbers that one search will be among.
  var plan: List<List<Int>> = [@left]
  while @goes_on() {
    (taken, next_plan) = carry_out(plan, @input)
    for k, guessed in plan {
      if guessed != @left { break }
      @add(taken[k] else return)
    }

    plan = if next_plan.first() == @left { next_plan } else { [@left] }
  }
}

// Returns the step that each of a plan's searches takes, if any, and the plan to follow this one.
fn carry_out(plan: [List<Int>], input: [Subject]) -> (List<Step?>, List<List<Int>>) {
  // The first pass makes the next plan, and the others carry out this one.
  var taken = List<Step?>.filled(plan.size + 1, none)
  var next_plans = List.filled(plan.size + 1, List<List<Int>>())
  parallel.each_index(plan.size + 1, k => {
    if k == 0 {
      next_plans[k] = guess_ahead(input, plan[plan.size - 1])
    } else {
      taken[k] = brief_step(Group(input, plan[k - 1]))
    }
  })

  (taken.split_off(1), next_plans.remove(0))
}

// Returns the positions that may be kept after each of the next steps.
fn guess_ahead(input: [Subject], kept: [Int]) -> List<List<Int>> {
  gone = Searched.of(input, kept).guess_set_aside(lookahead).map(at => kept[at])
  List.filled_by(gone.size, k => kept.filter(i => not gone[..=k].has(i)))
}
