// A small combination of long numbers can nearly cancel, to below a shorter number's uncertainty.
// The search then adds multiples of it to a true relation, as it does with a tiny number. So where
// that may have happened, the numbers are searched again as if they were all short.
//
// This file decides when to do that, and shows what comes of it. The search itself is in
// coarse_search.stet, and coarse_leads.stet turns its results into likely relations.
part of linear

// Looks coarsely if the step may have been spoiled, and returns whether that found anything.
fn Progress.find_hidden(edit self, step: Step) -> Bool {
  if not @may_be_spoiled(step) { return false }
  has_found = @look_coarsely(@numbers.among(@worth_searching()))
  @has_found_coarsely |= has_found
  has_found
}

fn Progress.may_be_spoiled(self, step: Step) -> Bool {
  var others = copy @left
  match step.outcome {
    // Large multiples of true relations and of the combination are confirmed too, but have no drop.
    :relation(relation) => if relation.support is :exact or relation.margin.is_enough_alone() {
      return false
    }
    // It may have the wrong one of a pair.
    :near_miss(_) => others.retain(i => i != step.set_aside)
    :nothing(nothing) => {
      // Setting numbers aside can make the combination too large to notice among the rest.
      all = @worth_searching()
      if all != @left and not @has_covered(@numbers.among(all)) { return true }
      if nothing.is_ordinary { return false }
    }
  }

  others.size >= 2 and coarse_leads.may_help(@numbers.among(others).seen)
}

// Adds the group's hidden relations, or else a hidden near miss.
fn Progress.look_coarsely(edit self, group: Group) -> Bool {
  leads = coarse_leads.leads(group.seen, @known_among(group))
  var has_found = false
  for lead in leads {
    for form in lead.forms {
      if @show_if_new(form, group, :least_precise) {
        has_found = true
        break
      }
    }
  }

  if has_found { return true }
  for lead in leads {
    if lead.stands_apart and @report_if_missed(lead.forms[0], group) { return true }
  }

  for alike in groups_by_size(group) {
    if @look_coarsely(alike) { return true }
  }

  false
}

// Returns the relations that a long list has shown so far, which would be slow to find again.
fn Progress.known_among(self, group: Group) -> List<Row> {
  if group.size() <= long_list { return [] }
  relation_rows(@outcomes)
    .filter(row => group.has_all_of(row))
    .map(row => group.coefficients_in(row))
}

fn Progress.report_if_missed(edit self, found: Proposal, group: Group) -> Bool {
  left = group.among(@left)
  coefficients = left.coefficients_in(@shown.apply(group.row_for(found.coefficients)))
  if is_all_zero(coefficients) or not coarse_leads.fits(coefficients, left.seen) { return false }

  step = found_step(Proposal { ..found, coefficients }, left) else return false
  if step.outcome is not :near_miss(_) { return false }
  _ = @record(step)
  true
}
