// Setting a number aside makes the other relations that it was in larger. After a few dense ones,
// the next can be too large to find, though the digits were plenty for all of them. So wherever
// that could have happened, the numbers are searched once more with none set aside.
//
// So they are if a candidate fits every digit and yet doesn't convince. The search may have dropped
// to it from another relation, which is no drop at all, and a second look measures that properly.
part of linear

import ./forecast

// There's no second look if the first has covered this much of the digits that it could.
const enough_coverage = 0.8

// Adds the relations that have been hidden, and returns whether there were any.
fn Progress.look_again(
  edit self,
  positions: [Int],
  is_in_doubt: Bool,
  subjects: [Subject],
) -> Bool {
  if not is_in_doubt and positions.all(i => @left.has(i)) { return false }
  seen = Searched.of(positions.map(i => subjects[i]))
  if (is_in_doubt or not @has_covered(seen)) and @look_among(positions, seen, subjects) {
    return true
  }

  for group in groups_by_size(seen) {
    if @look_again(group.map(at => positions[at]), is_in_doubt, subjects) { return true }
  }

  false
}

fn Progress.look_among(edit self, positions: [Int], seen: Searched, subjects: [Subject]) -> Bool {
  if @looked_among.has(positions) { return false }
  @looked_among.add(copy positions)

  var has_found = false
  for found in take seen.search_onward() {
    if @show_if_new(Proposal.of_search(found), positions, subjects, seen) { has_found = true }
  }

  has_found
}

fn Progress.has_covered(self, seen: Searched) -> Bool {
  expected = forecast.of_values(seen.values)
  @covered >= enough_coverage * (expected.norm - expected.tilt())
}
