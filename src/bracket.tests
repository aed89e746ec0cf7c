import ./samples { parsed }

fn between(low: Int, high: Int, places: Size) -> Bracket {
  Bracket { low: whole(low), high: whole(high), places }
}

// The claims would also hold of brackets that were far too wide.
test "each step rounds outward, and no further than it has to" {
  third = Bracket.exactly(1, 4).scaled(whole(1), whole(3))
  expect third == between(3333, 3334, 4)
  expect third.scaled(whole(6), whole(2)) == between(9999, 10_002, 4)
  expect third.plus(third) == between(6666, 6668, 4)
  expect Bracket.exactly(1, 4).minus(third) == between(6666, 6667, 4)
  expect third.widened(2) == between(3331, 3336, 4)
  expect Bracket.exactly(1, 4).over(third) == between(29_994, 30_004, 4)
  expect third.times(third, 4) == between(11_108, 11_116, 5)
}

test "a product keeps the digits of a tiny number, and the whole part of a huge one" {
  tiny = between(1234, 1235, 50)
  expect tiny.times(tiny, 4) == between(15_227, 15_253, 98)
  expect tiny.whole_digits() == -46

  huge = between(1_234_567, 1_234_567, 1)
  expect huge.times(huge, 4) == between(15_241_556_774, 15_241_556_775, 0)
  expect huge.whole_digits() == 6
}

test "a decimal is only given to the places that are known" {
  expect between(31_415, 31_417, 4).to_decimal(each(3, 4)) is not none
  expect between(31_415, 31_417, 4).to_decimal(3) == parsed("3.142")
  expect between(31_415, 31_418, 4).to_decimal(4) is none
  expect between(99_999, 100_001, 5).to_decimal(3) == parsed("1.000")
}
