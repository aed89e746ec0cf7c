// A near miss doesn't say which of its numbers is wrong, so the one that's set aside may be right.
// Its other relations then turn up as near misses too, with the wrong number in its place. Taking
// that number out of two near misses gives such a relation back.
part of linear

// Shows the relation that this near miss makes with an earlier one, and returns whether there's
// one. Each number that they share is tried in turn, so only the exact check reads the withheld
// digits.
fn Progress.combine(edit self, missed: Proposal, subjects: [Subject]) -> Bool {
  seen = Searched.of(subjects)
  for earlier in copy @near_misses {
    for suspect, coefficient in earlier.coefficients {
      if coefficient.is_zero() or missed.coefficients[suspect].is_zero() { continue }
      coefficients = without_number(missed.coefficients, suspect, earlier.coefficients)
      combined = Proposal { coefficients, margin: Margin.of_both(earlier.margin, missed.margin) }
      if @show_if_new(combined, all_positions(subjects.size), subjects, seen) { return true }
    }
  }

  @near_misses.push(missed)
  false
}
