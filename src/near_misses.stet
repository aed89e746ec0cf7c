// A near miss doesn't say which of its numbers is wrong, so the one that's set aside may be right.
// Its other relations then turn up as near misses too, with the wrong number in its place. Taking
// that number out of two near misses gives such a relation back.
part of linear

// Shows the relation that this near miss makes with an earlier one, and returns whether there's
// one. Each number that they share is tried in turn, so only the exact check reads the withheld
// digits.
fn Progress.combine(edit self, missed: NearMiss) -> Bool {
  numbers = @numbers
  for earlier in copy @near_misses {
    for suspect in involved_in(earlier.row) {
      if missed.row[suspect].is_zero() { continue }
      row = without_number(missed.row, suspect, earlier.row)
      margin = Margin.of_both(earlier.margin, missed.margin)
      if @show_if_new(Proposal { coefficients: numbers.coefficients_in(row), margin }, numbers) {
        return true
      }
    }
  }

  @near_misses.push(missed)
  false
}
