import ./samples { integers }

test "rows are swapped, subtracted and divided" {
  var span = Span([integers([5, -3, 0]), integers([5, 0, -2])], 3)
  span.subtract(0, Integer.from_int(-5), 1)
  span.divide(0, Integer.from_int(-1))
  span.swap(0, 1)
  expect span.rows == [integers([5, 0, -2]), integers([-30, 3, 10])]
}
