fn constant(digits: Str) -> Constant { input.parse(digits)[0] }

fn is_linear(terms: [(Int, Str)]) -> Bool {
  linear(terms.map(((coefficient, digits)) => {
    Term { coefficient: Integer.from_int(coefficient), constant: constant(digits) }
  })) is not none
}

fn is_polynomial(coefficients: [Int], digits: Str) -> Bool {
  polynomial(coefficients.map(n => Integer.from_int(n)), constant(digits)) is not none
}

test "a sum may miss zero by its uncertainty, and no more" {
  expect is_linear([(3, each("0.333", "0.334")), (-1, "1")])
  expect not is_linear([(3, each("0.332", "0.335")), (-1, "1")])
  expect is_linear([(1, each("0.499", "0.501")), (-1, "0.5000"), (0, "7.7")])
  expect is_linear([(2, each("0.499", "0.501")), (-1, "1")])
  expect not is_linear([(2, each("0.498", "0.502")), (-1, "1")])
}

test "each number has its own uncertainty" {
  expect is_linear([(1, "3.1"), (-1, "3.20001")])
  expect not is_linear([(1, "3.1"), (-1, "3.20002")])
}

test "whole numbers have to cancel exactly" {
  expect is_linear([(5, "6"), (3, "-10")])
  expect not is_linear([(1, "1000000000000000000000001"), (-1, "1000000000000000000000000")])
}

test "a polynomial needs a root within the last place" {
  expect is_polynomial([1, 0, -2], each("1.41421", "1.41422", "-1.41421"))
  expect not is_polynomial([1, 0, -2], each("1.41420", "1.41423"))
  expect is_polynomial([1, -7], "7") and not is_polynomial([1, -7], "8")
}

test "a polynomial that only comes close to zero is refused" {
  // (1000x - 1500)^2 + 1 has no real root.
  expect not is_polynomial([1_000_000, -3_000_000, 2_250_001], "1.50")
}

test "a common factor is refused, and so are zeros" {
  expect not is_linear([(6, "0.333"), (-2, "1")])
  expect not is_linear([(0, "0.333"), (0, "1")]) and not is_linear([])
  expect not is_polynomial([3, 0, -6], "1.41421")
  expect not is_polynomial([0, 0], "1.41421")
  expect is_linear([(6, "5"), (10, "3"), (-15, "4")])  // Each pair shares a factor.
}
