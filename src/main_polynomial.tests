// What `polynomial` reports.
import server/scenarios
import ./main { finds, no_polynomial, relate, relate_file, supported }

with scenarios

const roots: [u8] = embed "../examples/roots.txt"

test "each number is tried for a polynomial" {
  expect relate_file("polynomial", roots) == finds([
    supported("a^6 - 9*a^4 - 4*a^3 + 27*a^2 - 36*a - 23 = 0", 199, withheld: 40),
    no_polynomial("pi", 12, reach: 11),
  ])

  expect relate_file("polynomial --degree 5", roots).exit_code == 1
  expect relate("polynomial", "sqrt2/2 = 0.70710678118654752440").stdout
    .starts_with("2*(sqrt2/2)^2 - 1 = 0\n")
  expect relate("polynomial", "2r = 2.82842712474619009760").stdout.starts_with("(2r)^2 - 8 = 0\n")
}
