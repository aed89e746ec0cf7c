import ./samples { named, parsed }

test "a fifth of the digits are withheld, unless the user says how many" {
  constant = named("x", parsed("0.001234567891"))
  expect withhold(constant, none).seen == constant.value.without_last_digits(2)
  expect withhold(constant, 9).seen == constant.value.without_last_digits(9)
  expect withhold(constant, 10) fails NothingLeftToSearch { digits: 10, .. }
  expect withhold(named("n", parsed("12")), 9).seen == parsed("12")
}
