import ./samples { exact, integers, parsed, subjects_of }

test "a group has just its own numbers, at the scale of the longest of them" {
  input = subjects_of([parsed("0.123456789"), parsed("3"), parsed("2.71828")])
  group = Group(input, [2, 1])
  expect group.supplied == [parsed("2.71828"), exact(3, 5)]
  expect group.seen.values == [input[2].seen, exact(3, 5)]
}

test "a group's coefficients become a row of the whole input, and back" {
  input = subjects_of([exact(2, 0), exact(3, 0), exact(5, 0), exact(7, 0)])
  group = Group(input, [3, 1])
  row = group.row_for(integers([3, -7]))
  expect row == integers([0, -7, 0, 3]) and group.coefficients_in(row) == integers([3, -7])
  expect group.has_all_of(row) and not group.among([0, 1]).has_all_of(row)
}
