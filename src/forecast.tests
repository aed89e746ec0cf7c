import ./plain_pslq
import ./samples { unrelated }

fn check(values: [Interval], expected: Forecast) {
  found = plain_pslq.search(values)
  (least, most) = expected.reach() else panic("there are plenty of digits")
  expect least <= found.reach / digits_per_bit <= most
  expect found.candidate.coefficients.all(
    each => log2(each.magnitude) < expected.longest_candidate()
  )
}

// The seeds are fixed, since a forecast is allowed to miss once in a while.
test "searches of random numbers end where they were forecast to" {
  for seed in 0..60 {
    values = unrelated(u64(seed), 2 + seed % 15, 60 + seed)
    check(values, of_values(values))
  }
}

test "searches of powers end where they were forecast to" {
  for seed in 0..60 {
    x = Interval { ..unrelated(u64(seed), 1, 60 + seed)[0], places: 58 + seed + seed % 5 }
    degree = 1 + seed % 13
    expected = of_powers(x, degree)
    check(x.powers(degree), expected)
    expect expected.norm.is_near(of_values(x.powers(degree)).norm, 1e-4)
    expect expected.precision.is_near(of_values(x.powers(degree)).precision, 1e-4)
  }
}

test "with few digits there's no forecast" {
  expect of_values(unrelated(1, 10, 20)).reach() is none
}
