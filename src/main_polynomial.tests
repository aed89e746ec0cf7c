// What `polynomial` reports.
import server/scenarios
import ./main { finds, finds_none, no_polynomial, refuted, relate, relate_file, supported }

with scenarios

const roots: [u8] = embed "../examples/roots.txt"

test "each number is tried for a polynomial" {
  expect relate_file("polynomial", roots) == finds([
    supported("a^6 - 9*a^4 - 4*a^3 + 27*a^2 - 36*a - 23 = 0", 199, withheld: 40),
    no_polynomial("pi", 12, reach: 11),
  ])

  expect relate_file("polynomial --degree 5", roots).exit_code == 1
  expect relate("polynomial", "sqrt2/2 = 0.70710678118654752440").stdout
    .starts_with("2*(sqrt2/2)^2 - 1 = 0\n")
  expect relate("polynomial", "2r = 2.82842712474619009760").stdout.starts_with("(2r)^2 - 8 = 0\n")
}

test "a polynomial of degree 16 is found from 200 places" {
  number = "s = 8.02808365850635262923992448808610710666335467188130460587171842205425524423899560310634101593821603399521274213559024665489157876392397833946952768660786991152524480075001423293474101078996457426535030"
  polynomial = "s^16 - 136*s^14 + 6476*s^12 - 141912*s^10 + 1513334*s^8 - 7453176*s^6"
    + " + 13950764*s^4 - 5596840*s^2 + 46225 = 0"
  expect relate("polynomial --degree 16 -", number)
    == finds([supported(polynomial, 199, withheld: 40)])
}

test "a root with a wrong withheld digit is a near miss" {
  numbers = "r = 1.25992104989487316476721060727822835057025146470188\npi"
  expect relate("polynomial -d 4", numbers)
    == finds_none([refuted("r", 39), no_polynomial("pi", 4, reach: 31)])
}
