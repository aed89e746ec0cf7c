// Setting a number aside makes the other relations that it was in larger. After a few dense ones,
// the next can be too large to find, though the digits were plenty for all of them. So wherever
// that could have happened, the numbers are searched once more with none set aside.
//
// So they are if a candidate fits every digit and yet doesn't convince. The search may have dropped
// to it from another relation, which is no drop at all, and a second look measures that properly.
part of linear

// There's no second look if the first has covered this much of the digits that it could.
const enough_coverage = 0.8

// Adds the relations that have been hidden, and returns whether there were any.
fn Progress.look_again(edit self, group: Group, is_in_doubt: Bool) -> Bool {
  if not is_in_doubt and group.positions.all(i => @left.has(i)) { return false }
  if (is_in_doubt or not @has_covered(group)) and @look_among(group) { return true }
  for alike in groups_by_size(group) {
    if @look_again(alike, is_in_doubt) { return true }
  }

  false
}

fn Progress.look_among(edit self, group: Group) -> Bool {
  if @looked_among.has(group.positions) { return false }
  @looked_among.add(group.positions)

  var has_found = false
  for found in take group.seen.search_onward() {
    if @show_if_new(Proposal.of_search(found), group) { has_found = true }
  }

  has_found
}

fn Progress.has_covered(self, group: Group) -> Bool {
  expected = forecast.of_values(group.seen.values)
  @covered >= enough_coverage * (expected.norm - expected.tilt())
}
