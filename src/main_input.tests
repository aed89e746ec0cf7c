// How each command takes names, products and exponents.
import server/scenarios
import ./main { exactly, finds, refusal, relate, relate_file, supported }

with scenarios

test "a name with an operator gets parentheses, in a relation among whole numbers" {
  expect relate("linear", "a+b = 6\nc = -10") == finds([exactly("5*(a+b) + 3*c = 0")])
}

test "a name that's pasted from a typeset page gets parentheses" {
  expect relate("linear", "π−3 = 0.141592653589793238\nφ = 0.283185307179586477").stdout
    .starts_with("2*(π−3) - φ = 0\n")
  expect relate("polynomial", "√2−1 = 0.41421356237309504880").stdout
    .starts_with("(√2−1)^2 + 2*(√2−1) - 1 = 0\n")
}

test "a name can't be a different number" {
  expect relate("linear", "1 = 3.14159265358979323846\nx = 6.28318530717958647693")
    == refusal("line 1: the name before = is a different number")
  expect relate("linear", "pi\n2.5e3 = 3.14159265358979323846")
    == refusal("line 2: the name before = is a different number")
  expect relate("linear", "2.5e3 = 2500.00000000000000000000\n1")
    == finds([supported("2.5e3 - 2500 = 0", 23, withheld: 4)])
  expect relate("linear", "x = 0.25000000000000000000\n1 = 1.00000000000000000000").stdout
    .starts_with("4*x - 1 = 0\n")
}

test "a product stands for a decimal in each command" {
  expect relate("linear", "z = zeta4/pi\npi^3\n")
    == finds([supported("90*z - pi^3 = 0", 199, withheld: 39)])

  expect relate("polynomial", "sqrt2/sqrt3").stdout.starts_with("3*(sqrt2/sqrt3)^2 - 2 = 0\n")
  expect relate("linear -w 200", "pi\ne")
    == refusal("pi has only 200 digits, so --withhold leaves none to search")
}

test "an unnamed number may have an exponent" {
  numbers = "1.264489267349618680213759577639972945688e-3"
  expect relate("identify", numbers) == finds([supported("x1 = (22 - 7*pi)/7", 42, withheld: 8)])
}

test "an exponent may follow a space, beside the constant e" {
  numbers = """
    gap = 2.6676418906242231236893288649633380405 E-07  # as printed
    pi
    e
    """
  expect relate("identify --withhold 7", numbers)
    == finds([supported("gap = (355 - 113*pi)/113", 44, withheld: 7)])
}

test "polynomials are found for numbers with exponents" {
  numbers = """
    u = 1.4867677997394958421382933796916132028035361748199e-4
    v = -1.9399484522385712843753699512432885254879709421338E+02
    """
  expect relate("polynomial", numbers) == finds([
    supported("u^2 - 6726*u + 1 = 0", 49, withheld: 10),
    supported("v^2 + 194*v + 1 = 0", 48, withheld: 9),
  ])
}

test "an exponent may end grouped and continued digits" {
  numbers = """
    # from a table
    a = 9.7409091034 0024372364 4033268870 \\
      5111249727 5856726854 2169146786e1
    z = 1.082323233711138191516003696541167902774750951918726907682976e0
    """
  expect relate_file("linear", numbers) == finds([supported("a - 90*z = 0", 59, withheld: 11)])
}

test "products get their digits from the number written out" {
  numbers = """
    x = 1.5777218104420236166444327830159601782237092386241527759142745731418309191810865219995060715542412721297137679036503183586714031662525039553686405681209466431725709174961502319085611845967194429689282e-30
    zeta99
    """
  expect relate("identify", numbers) == finds([supported("x = -1 + zeta99", 229, withheld: 40)])
}

test "an exponent that moves the point past the last digit adds no digits" {
  exponent = each(0, 18, 19, 20, 60, 999)
  x = "x = 1.4142135623730950488e{exponent}\n"
  expect relate("linear", "{x}y = 4.2426406871192851464e{exponent}")
    == finds([supported("3*x - y = 0", 19, withheld: 4)])
  expect relate("linear", "{x}y = 4.2426406871192851469e{exponent}").stdout
    .starts_with("No relation confirmed for x, y.\n  A candidate fits 15 searched digits")
  expect relate("identify -w 6", "{x}y = 2.8284271247461900977e{exponent}")
    == finds([supported("x = y/2", 18, withheld: 6)])
  expect relate("polynomial -w 20", x)
    == refusal("x has only 20 digits, so --withhold leaves none to search")
}

test "an exponent doesn't make a number exact" {
  expect relate("linear", "1.5e{each(1, 3, 50)}\n3.0e3\n1").exit_code == 1
  expect relate("{each("polynomial", "identify")}", "1.5e3").exit_code == 1
}

test "each command refuses a bad exponent" {
  for (command, numbers, line) in [
    ("linear", "pi\nx = 1e-5\n", 2),
    ("polynomial", "a = 1.4142135623730950488e0\n\nb = 1.4142135623730950488e-1000\n", 3),
    ("identify", "x = 2.6676418906242231236893e-7\n1\npi\npi^2e-3\n", 4),
  ] {
    done = relate(command, numbers)
    expect done.exit_code == 2 and done.stdout == ""
    expect done.stderr.starts_with("relate: line {line}: expected a decimal")
  }
}
