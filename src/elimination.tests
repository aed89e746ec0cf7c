import ./samples { integers, rank }

type Small = Int where -9 <= it <= 9

test "elimination keeps a relation's meaning, within its growth" (rows: List<[Small; 5]>) {
  var elimination = Elimination(5), added = List<List<Integer>>(), positions = List<Int>()
  for row in rows.first_items(8) {
    rest = elimination.apply(integers(row))
    is_new = rank(added + [integers(row)]) > added.size
    expect rest.any(each => not each.is_zero()) == is_new
    expect positions.all(position => rest[position].is_zero())
    expect rank(added + [integers(row), rest]) == added.size + Int(is_new)

    position = rest.find_last_where(each => not each.is_zero()) else continue
    expect rest.all(each => log2(each.magnitude) <= elimination.growth() + F64(9).log2() + 1e-9)
    elimination.add(rest, position)
    added.push(integers(row))
    positions.push(position)
  }
}

test "a relation that's solved for a coefficient of one costs only its other coefficients" {
  var elimination = Elimination(3)
  expect elimination.growth() == 0.0
  elimination.add(integers([1, -7, 0]), 0)
  expect elimination.growth() == 3.0
  expect elimination.apply(integers([2, 2, 6])) == integers([0, 8, 3])
}
