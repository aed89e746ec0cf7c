// Finds a formula for one number, the unknown, in the others. The unknown is always the first
// subject, and 1 is the second.
part accounts, small_groups

import parallel
import ./coarse_leads
import ./elimination { Elimination }
import ./evidence { Proposal }
import ./finding { Finding }
import ./group { Group }
import ./linear { relations_among }
import ./outcome {
  Outcome, Relation, as_consequence, as_relation_or_near_miss, confirm_row, relation_rows,
  starts_with,
}
import ./reach { digits_covered }
import ./row { Row, involved_in, with_first_positive, without_number }
import ./subject { Subject }

// Returns a formula, or else a near miss that has the unknown, or else that there's neither.
pub fn identify(subjects: [Subject]) -> Finding {
  require subjects.size >= 2
  claim if result is :formula(relation, _) { starts_with(relation, subjects[0]) }

  numbers = Group.of_all(subjects)
  var accounts = Accounts(numbers), missed: Outcome? = none, reach: Int? = none
  all = numbers.positions
  usable = all.filter(i => not accounts.found_together.has(i))

  // Fewer numbers need fewer digits, but leaving some out can make the relation far larger.
  lists: List<List<Int>> = if usable == all { [all] } else { [usable, all] }
  for positions in lists {
    for size in 0..=largest_group + 1 {
      found = if size <= largest_group {
        among_groups(subjects, positions, size)
      } else {
        relations_among(numbers.among(positions))
      }

      outcomes = found.filter(each => each.involves(0) and not is_contrived(each, numbers))
      if accounts.first_formula(relation_rows(outcomes)) is some(formula) {
        relation = confirm_row(formula.row, subjects) else panic("a formula has been confirmed")
        if formula.row[0].is_zero() { panic("no account has the unknown") }
        return :formula(relation, formula.support)
      }

      missed = missed else outcomes.first_where(each => each is :near_miss(_))
      reach = outcomes.filter_map(each => reach_of(each)).first()
    }
  }

  if missed is some(near_miss) { return near_miss.finding(subjects) }

  // There's no reach yet if the search ended in a relation that couldn't be shown.
  :no_formula(
    subjects[0].constant.name,
    subjects[1..].map(subject => subject.constant.name),
    reach else digits_covered(numbers.seen.propose()),
  )
}

// A relation is measured by all of its numbers' digits, and a near miss by the searched ones.
fn is_contrived(outcome: Outcome, numbers: Group) -> Bool {
  match outcome {
    :relation(relation) => {
      own = numbers.among(involved_in(relation.row))
      evidence.is_contrived(own.coefficients_in(relation.row), own.supplied)
    }
    :near_miss(missed) => {
      own = numbers.among(involved_in(missed.row))
      evidence.is_contrived(own.coefficients_in(missed.row), own.seen.values)
    }
    :nothing(_) => false
  }
}

fn reach_of(outcome: Outcome) -> Int? {
  :nothing(nothing) = outcome else return none
  nothing.reach
}
