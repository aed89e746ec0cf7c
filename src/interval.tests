fn interval(center: Int, radius: u64, places: Size) -> Interval {
  Interval { center: Integer.from_int(center), radius: Nat.from_u64(radius), places }
}

test "a decimal is uncertain in its last place, and a whole number is exact" {
  expect parse("3.14") == interval(314, 1, 2)
  expect parse("-.050") == interval(-50, 1, 3)
  expect parse("+12.") == interval(12, 1, 0)
  expect parse("-12") == interval(-12, 0, 0)
}

test "anything else is refused" {
  expect parse(each("", ".", "-", "--1", "+-1", "1.2.3", "1.-2", "1e5", "1,5", "pi", "٣")) is none
}

test "there is no limit on the digits" {
  expect parse("0." + "7".repeat(6000))?.significant_digits() == 6000
}

test "leading zeros aren't significant" { expect parse("0.00120")?.significant_digits() == 3 }

test "withheld digits leave no trace" (kept: u32, first: u8, second: u8, is_negative: Bool) {
  sign = if is_negative { -1 } else { 1 }
  seen = interval(sign * (Int(kept) * 1000 + first), 1, 5).without_last_digits(3)
  expect seen == interval(sign * (Int(kept) * 1000 + second), 1, 5).without_last_digits(3)
  expect seen == interval(sign * Int(kept) * 1000, 1000, 5)
}

test "powers hold the exact powers of both ends" (center: i32, radius: u8, scale: u8) {
  x = interval(center, radius, Int(scale) % 12)
  for at, power in x.powers(5) {
    k = 5 - at
    for end in [Int(center) - radius, Int(center) + radius] {
      exact = Integer.from_int(end).pow(k).mul(power_of_ten(power.places))
      unit = power_of_ten(x.places * k)
      error = exact.sub(power.center.mul(unit))
      expect error.magnitude.compare(power.radius.mul(unit.magnitude)) <= 0
    }
  }
}
