// The steps of a linear search as they'd be with no tuning. Tests compare the tuned ones with them.
import ./confirm
import ./evidence { Proposal }
import ./finding { Finding }
import ./group { Group }
import ./lengths { much_shorter, simplest }
import ./outcome { as_relation, confirm_row }
import ./plain_pslq
import ./reach { digits_covered }
import ./step { groups_by_size }
import ./subject { Subject }

// This is `search_all` with every search run in full. It has no second look and no coarse one, it
// doesn't combine near misses, and it doesn't search the whole numbers apart. So the two only agree
// where none of those finds anything.
pub fn plain_linear(take subjects: List<Subject>) -> List<Finding> {
  var findings = List<Finding>()
  while subjects.size >= 2 {
    (finding, set_aside) = plain_step(subjects)
    findings.push(finding)
    _ = subjects.remove(set_aside else break)
  }

  findings
}

// Returns what one search finds, and the number to set aside.
fn plain_step(subjects: [Subject]) -> (Finding, Int?) {
  numbers = Group.of_all(subjects)
  seen = numbers.seen
  ending = plain_pslq.propose(seen.values)
  coefficients = ending.candidate.coefficients
  all = List.filled_by(subjects.size, i => i)
  involved = all.filter(i => not coefficients[i].is_zero())
  var short = much_shorter(involved, numbers)
  spent = short else simplest(involved, coefficients, subjects)
  proposal = Proposal.of_search(ending.candidate)
  if as_relation(proposal, numbers) is some(found) {
    terms = involved.map(i => confirm.Term {
      coefficient: coefficients[i],
      constant: subjects[i].constant,
    })

    return (:linear(confirm.linear(terms) else panic("not confirmed"), found.support), spent)
  }

  margin = proposal.credible_margin(seen.values)
  if evidence.striking_fit(coefficients, margin, seen.values) is some(digits) {
    names = involved.map(i => subjects[i].constant.name)
    return (:near_miss(names, digits, involved.map(i => coefficients[i])), spent)
  }

  if confirm_row(coefficients, subjects) is not none {
    short = short else much_shorter(all, numbers)
  }

  var reach = digits_covered(ending)
  for group in groups_by_size(numbers).map(each => each.positions) {
    (finding, at) = plain_step(group.map(i => subjects[i]))
    :no_relation(_, group_reach) = finding else return (finding, at.map(k => group[k]))
    reach = min(reach, group_reach)
    short = short else at.map(k => group[k])
  }

  (:no_relation(subjects.map(subject => subject.constant.name), reach), short)
}
