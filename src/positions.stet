// Lists of positions in other lists.

pub fn all_positions(count: Size) -> List<Int> { List.filled_by(count, i => i) }

pub fn positions_where<T>(items: [T], is_wanted: fn(T) -> Bool) -> List<Int> {
  var found = List<Int>()
  for i, item in items {
    if is_wanted(item) { found.push(i) }
  }

  found
}
