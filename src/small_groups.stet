// Few digits can't support a long list at once, so a number is also searched with 1 and just one or
// two of the others.
part of identify

// The most numbers that a group has, besides the first two.
const largest_group = 2

// Searches the first two of these numbers with each choice of `size` others. Returns the relations
// and near misses that have the first, in the list's order.
fn among_groups(input: [Subject], positions: [Int], size: Size) -> List<Outcome> {
  var choices: List<List<Int>> = [[0, 1]]
  for _ in 0..size {
    choices = choices.flat_map(chosen => {
      next = chosen[chosen.size - 1] + 1
      List.filled_by(positions.size - next, k => chosen + [next + k])
    })
  }

  parallel
    .map(choices, chosen => search_group(Group(input, chosen.map(k => positions[k])), choices.size))
    .filter_map(found => found)
    .filter(found => found.involves(positions[0]))
}

fn search_group(group: Group, searches: Size) -> Outcome? {
  seen = group.seen
  if not coarse_leads.may_help(seen) { return none }
  as_relation_or_near_miss(
    Proposal.of_one_among(searches, seen.propose().candidate, seen.values),
    group,
  )
}
