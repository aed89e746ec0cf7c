import ./samples { exact, integers, parsed }

test "support counts the digits that cancel, and those that were withheld" {
  third = parsed("0.33333333333333333333")
  supplied = [third, exact(1, 20)]
  seen = [third.without_last_digits(4), exact(1, 20)]

  // The largest term is 1, and the uncertainty is 3e-20.
  expect support(integers([3, -1]), supplied, seen) == :digits(19, 4)
  expect striking_fit(integers([3, -1]), 15.0, seen) == 15
  expect striking_fit(integers([3, -1]), 5.9, seen) is none
}

test "only the numbers that take part count" {
  values = [exact(2, 3), exact(3, 3), parsed("0.123")]
  expect support(integers([3, -2, 0]), values, values) == :exact
}

test "a short number limits the support of a relation with long ones" {
  supplied = [parsed("3.14159265358979").rescaled(14), parsed("3.141").rescaled(14)]
  expect support(integers([1, -1]), supplied, supplied) == :digits(3, 0)
}

test "the margin and the withheld digits convince together" {
  expect not Support.digits(8, 2).is_convincing(3.9)
  expect Support.digits(8, 2).is_convincing(4.0)
  expect not Support.digits(30, 5).is_convincing(0.0)
  expect Support.digits(30, 6).is_convincing(0.0)
  expect not Support.digits(5, 1).is_convincing(20.0)
  expect Support.exact.is_convincing(0.0)
}

test "each term has to stand above the searched digits' uncertainty" {
  supplied = [parsed("0.33333333333333333333"), exact(1, 20), parsed("0.00000000000000001234")]
  seen = [supplied[0].without_last_digits(4), supplied[1], supplied[2]]
  for (multiple, stands) in [(0, true), (1, false), (24, false), (25, true)] {
    coefficients = integers([3, -1, multiple])
    expect (convincing_support(coefficients, 15.0, supplied, seen) is not none) == stands
    expect (striking_fit(coefficients, 15.0, seen) is not none) == stands
  }
}
