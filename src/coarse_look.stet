// A small combination of long numbers can nearly cancel, to below a shorter number's uncertainty.
// The search then adds multiples of it to a true relation, as it does with a tiny number. So where
// that may have happened, the numbers are searched again as if they were all short.
//
// This file decides when to do that, and shows what comes of it. The search itself is in
// coarse_search.stet, and coarse_leads.stet turns its results into likely relations.
part of linear

import ./coarse_leads

// Looks coarsely if the step may have been spoiled, and returns whether that found anything.
fn Progress.find_hidden(edit self, step: Step, subjects: [Subject]) -> Bool {
  if not @may_be_spoiled(step, subjects) { return false }
  has_found = @look_coarsely(@worth_searching(subjects), subjects)
  @has_found_coarsely |= has_found
  has_found
}

fn Progress.may_be_spoiled(self, step: Step, subjects: [Subject]) -> Bool {
  var others = @left.map(i => subjects[i])
  match step.finding {
    // Large multiples of true relations and of the combination are confirmed too, but have no drop.
    :linear(_, support) => if support is :exact or step.margin?.is_enough_alone() == true {
      return false
    }
    // It may have the wrong one of a pair.
    :near_miss(..) =>
      _ = others.remove(step.set_aside else panic("a near miss sets a number aside"))
    else => {
      // Setting numbers aside can make the combination too large to notice among the rest.
      all = @worth_searching(subjects)
      if all != @left and not @has_covered(Searched.of(all.map(i => subjects[i]))) { return true }
      if step.is_ordinary { return false }
    }
  }

  others.size >= 2 and coarse_leads.may_help(Searched.of(others))
}

// Adds the hidden relations among the numbers at these positions, or else a hidden near miss.
fn Progress.look_coarsely(edit self, positions: [Int], subjects: [Subject]) -> Bool {
  seen = Searched.of(positions.map(i => subjects[i]))
  leads = coarse_leads.leads(seen, @known_among(positions, subjects))
  var has_found = false
  for lead in leads {
    for form in lead.forms {
      if @show_if_new(form, positions, subjects, seen, :least_precise) {
        has_found = true
        break
      }
    }
  }

  if has_found { return true }
  for lead in leads {
    if lead.stands_apart and @report_if_missed(lead.forms[0], positions, subjects) { return true }
  }

  for group in groups_by_size(seen) {
    if @look_coarsely(group.map(at => positions[at]), subjects) { return true }
  }

  false
}

// Returns the relations that a long list has shown so far, which would be slow to find again.
fn Progress.known_among(self, positions: [Int], subjects: [Subject]) -> List<List<Integer>> {
  if positions.size <= long_list { return [] }
  @findings
    .filter_map(finding => row_of(finding, subjects))
    .filter(row => every i, each in row { each.is_zero() or positions.has(i) })
    .map(row => positions.map(i => row[i]))
}

fn Progress.report_if_missed(
  edit self,
  found: Proposal,
  positions: [Int],
  subjects: [Subject],
) -> Bool {
  rest = @shown.apply(spread(found.coefficients, positions, subjects.size))
  (coefficients, left) = (@left.map(i => rest[i]), @left.map(i => subjects[i]))
  seen = Searched.of(left)
  if is_all_zero(coefficients) or not coarse_leads.fits(coefficients, seen) { return false }

  step = found_step(Proposal { ..found, coefficients }, left, seen) else return false
  if step.finding is not :near_miss(..) { return false }
  _ = @record(step, subjects)
  true
}
