fn interval(center: Int, radius: u64, places: Size) -> Interval {
  Interval { center: Integer.from_int(center), radius: Nat.from_u64(radius), places }
}

test "a decimal is uncertain in its last place, and a whole number is exact" {
  expect parse("3.14") == interval(314, 1, 2)
  expect parse("-.050") == interval(-50, 1, 3)
  expect parse("+12.") == interval(12, 1, 0)
  expect parse("-12") == interval(-12, 0, 0)
}

test "text that isn't a plain decimal is refused" {
  expect parse(each("", ".", "-", "--1", "+-1", "1.2.3", "1.-2", "1e5", "1,5", "pi", "٣")) is none
}

test "there is no limit on the digits" {
  expect parse("0." + "7".repeat(6000))?.significant_digits() == 6000
}

test "leading zeros aren't significant" { expect parse("0.00120")?.significant_digits() == 3 }

test "moving the point neither adds digits nor makes a decimal exact" {
  x = interval(-12345, 1, 4)
  expect x.with_point_moved(-7) == parse("-0.00000012345")
  expect x.with_point_moved(0) == x
  expect x.with_point_moved(2) == parse("-123.45")
  expect x.with_point_moved(4) == parse("-12345.")
  expect x.with_point_moved(7) == interval(-12345000, 1000, 0)
  expect x.with_point_moved(each(-999, 0, 4, 5, 999)).supplied_digits() == 5
  expect interval(1200, 0, 0).supplied_digits() == 4
}

test "digits are withheld from the last that was written, wherever the point is" {
  (x, exponent) = (interval(-12345, 1, 4), each(-3..=9))
  expect x.with_point_moved(exponent).without_last_digits(2)
    == interval(-12300, 100, 4).with_point_moved(exponent)
}

test "withheld digits leave no trace" (kept: u32, first: u8, second: u8, is_negative: Bool) {
  sign = if is_negative { -1 } else { 1 }
  seen = interval(sign * (Int(kept) * 1000 + first), 1, 5).without_last_digits(3)
  expect seen == interval(sign * (Int(kept) * 1000 + second), 1, 5).without_last_digits(3)
  expect seen == interval(sign * Int(kept) * 1000, 1000, 5)
}

test "powers hold the exact powers of both ends" (center: i32, radius: u8, scale: u8) {
  x = interval(center, radius, Int(scale) % 12)
  for at, power in x.powers(5) {
    k = 5 - at
    for end in [Int(center) - radius, Int(center) + radius] {
      exact = Integer.from_int(end).pow(k).mul(power_of_ten(power.places))
      unit = power_of_ten(x.places * k)
      error = exact.sub(power.center.mul(unit))
      expect error.magnitude.compare(power.radius.mul(unit.magnitude)) <= 0
    }
  }
}
