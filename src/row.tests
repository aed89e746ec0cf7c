import ./samples { integers }

test "a row involves the numbers whose coefficients aren't zero" {
  expect involved_in(integers([0, -3, 0, 1])) == [1, 3]
  expect involved_in(integers([0, 0])) == []
}

test "taking a number out of a row leaves it in lowest terms" {
  other = integers([1, -7, 0])
  expect without_number(integers([2, 2, 6]), 0, other) == integers([0, 8, 3])
  expect without_number(integers([0, 2, 6]), 0, other) == integers([0, 1, 3])
  expect is_all_zero(without_number(integers([-2, 14, 0]), 1, other))
}

test "twice a number is shorter to write than the sum of two" {
  expect length_of(integers([-2, 0])) < length_of(integers([1, 1]))
}
