// Few digits can't support a long list at once, so a number is also searched with 1 and just one or
// two of the others. Each group is another try for a coincidence, so each has more to show.
part of linear

// The most numbers that a group has, besides the first two.
const largest_group = 2

// Searches the first two subjects with each choice of `size` others. Returns the relations and near
// misses that have the first, in the list's order.
fn among_groups(subjects: [Subject], size: Size) -> List<Finding> {
  var groups: List<List<Int>> = [[0, 1]]
  for _ in 0..size {
    groups = groups.flat_map(group => {
      next = group[group.size - 1] + 1
      List.filled_by(subjects.size - next, k => group + [next + k])
    })
  }

  parallel
    .map(groups, group => search_group(Group(subjects, group), groups.size))
    .filter_map(finding => finding)
}

fn search_group(group: Group, tries: Size) -> Finding? {
  seen = group.seen
  if not coarse_leads.may_help(seen) { return none }
  proposal = Proposal.of_one_among(tries, seen.propose().candidate, seen.values)
  finding = try found_step(proposal, group)?.finding
  if not is_about(finding, group.input[0].constant.name) { return none }
  finding
}
