// The main loop of `linear`. It takes one step after another, each with a number set aside, and
// looks again wherever a step may have missed a relation.
part coarse_look, near_misses, second_look

import ./coarse_leads
import ./elimination { Elimination }
import ./evidence { Margin, Proposal }
import ./finding { Finding }
import ./forecast
import ./group { Group }
import ./lengths { is_much_shorter, least_precise, simplest }
import ./outcome { NearMiss, Outcome, as_relation, confirm_row, relation_rows }
import ./row { Row, involved_in, is_all_zero, without_number }
import ./setting_aside { long_list, steps_setting_aside }
import ./smallest { smallest_first, total_size }
import ./step { Step, found_step, groups_by_size }
import ./subject { Subject }

// Looks for independent relations among the numbers.
pub fn linear_relations(subjects: [Subject]) -> List<Finding> {
  relations_among(Group.of_all(subjects)).map(outcome => outcome.finding(subjects))
}

// Returns the smallest relations in order, and then the other outcomes.
pub fn relations_among(numbers: Group) -> List<Outcome> {
  progress = search_all(numbers, looks_coarsely: true)
  outcomes = smallest_first(progress.outcomes, numbers)
  if not progress.has_found_coarsely { return outcomes }

  // Coarse searches have fewer digits to go on, so they can also do worse.
  plain = smallest_first(search_all(numbers, looks_coarsely: false).outcomes, numbers)
  if is_better(outcomes, plain, numbers.input.size) { outcomes } else { plain }
}

// More relations are better. So are much smaller ones, if they don't just say the same, and
// otherwise more near misses.
fn is_better(a: [Outcome], b: [Outcome], width: Size) -> Bool {
  (a_rows, b_rows) = (relation_rows(a), relation_rows(b))
  if a_rows.size != b_rows.size { return a_rows.size > b_rows.size }

  var known = Elimination(width)
  for row in a_rows {
    rest = known.apply(row)
    known.add(rest, involved_in(rest).first() else panic("they're independent"))
  }

  if b_rows.any(row => not is_all_zero(known.apply(row))) {
    return total_size(a_rows).mul_int(4).compare(total_size(b_rows)) < 0
  }

  a.count(each => each is :near_miss(_)) > b.count(each => each is :near_miss(_))
}

// What the searches so far have settled.
type Progress {
  numbers: read Group,
  outcomes: List<Outcome> = [],
  shown: Elimination,
  // The numbers that haven't been set aside.
  left: List<Int>,
  // A relation of up to about this many bits would follow from those shown.
  covered: F64 = 0.0,
  // The numbers that each second look has been among.
  looked_among: Set<List<Int>> = Set(),
  // The near misses that have been reported.
  near_misses: List<NearMiss> = [],
  // Whether to look past combinations that nearly cancel, and whether that has found anything.
  looks_coarsely: Bool,
  has_found_coarsely: Bool = false,
}

fn search_all(numbers: Group, looks_coarsely: Bool) -> Progress {
  shown = Elimination(numbers.input.size)
  var progress = Progress { numbers, shown, left: numbers.positions, looks_coarsely }
  while progress.search_left() {}
  progress
}

// Searches the numbers that are left. Returns true if a hidden relation has set more of them aside,
// so that the rest have to be searched again.
fn Progress.search_left(edit self) -> Bool {
  for step in take steps_setting_aside(@numbers.input, @left) {
    if step.clearance > 0.0 { @covered = max(@covered, step.clearance - @shown.growth()) }
    if @looks_coarsely and @find_hidden(step) { return true }
    if step.outcome is :nothing(nothing)
        and @look_again(@numbers.among(@worth_searching()), nothing.is_in_doubt) {
      return true
    }

    if @record(step) { return true }
  }

  false
}

// Returns whether the step has set aside more than its own number.
fn Progress.record(edit self, step: Step) -> Bool {
  if step.set_aside is some(position) {
    @left.retain(i => i != position)
    if step.outcome is :relation(relation) { @shown.add(relation.row, position) }
  }

  count = @left.size
  is_combined = step.outcome is :near_miss(missed) and @combine(missed)
  if not is_combined { @outcomes.push(step.outcome) }
  @left.size < count
}

// Which of a relation's numbers to set aside.
type Choice = simplest | least_precise

// Shows a group's candidate, if it's confirmed and convincing, and doesn't follow from the
// relations already shown.
fn Progress.show_if_new(
  edit self,
  proposal: Proposal,
  group: Group,
  choice: Choice = :simplest,
) -> Bool {
  relation = as_relation(proposal, group) else return false
  rest = @shown.apply(relation.row)
  involved = involved_in(rest)
  if involved.is_empty() { return false }

  // A coincidence among tiny numbers can hide in the uncertainty of a relation that's known.
  if confirm_row(rest, group.input) is none { return false }

  // If it needs a number that was set aside for another reason, it accounts for none of those left.
  choices = if choice is :least_precise { least_precise(involved, @numbers) } else { copy involved }
  position = involved.first_where(i => not @left.has(i)) else simplest(choices, rest, group.input)
  @shown.add(rest, position)
  @left.retain(i => i != position)
  @outcomes.push(:relation(relation))
  true
}

// Returns the numbers that are left and those that relations account for, apart from any that's so
// short that it would stop the search.
fn Progress.worth_searching(self) -> List<Int> {
  input = @numbers.input
  decimals = @left.filter(i => not input[i].seen.is_exact())
  solved = @shown.positions().filter(i => {
    input[i].seen.is_exact() or not decimals.all(k => is_much_shorter(input[i], input[k]))
  })

  (@left + solved).sorted()
}
