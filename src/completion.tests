import ./samples { integers, is_complete, is_same_relation, rank }

type Small = Int where -6 <= it <= 6

fn completed(rows: [List<Integer>], width: Size) -> List<List<Integer>> {
  var span = Span(copy rows, width)
  for each in plan(rows) {
    if each is some(completion) {
      completion.apply(edit span, List.filled_by(rows.size, i => i))
    }
  }

  span.rows
}

test "half the sum of two relations takes the place of the second" {
  rows = [integers([1, 1, 0]), integers([1, -1, 2])]
  [first, second] = completed(rows, 3) else panic("two rows")
  expect not is_complete(rows) and first == rows[0]
  expect [[1, 0, 1], [0, -1, 1]].any(row => is_same_relation(second, integers(row)))
}

test "each row is completed, using only those before it" (drawn: List<[Small; 6]>, scale: u32) {
  var rows = List<List<Integer>>()
  for small in drawn.first_items(6) {
    var row = integers(small)
    if rows.last() is some(last) { row = minus_multiple(last, Integer.from_int(scale), row) }
    if rank(rows + [row]) > rows.size { rows.push(row) }
  }

  found = completed(rows, 6)
  for k in 0..=rows.size {
    expect rank(found[..k]) == k and rank(found[..k] + rows[..k]) == k and is_complete(found[..k])
  }

  expect plan(found).all(each => each is none)
}
