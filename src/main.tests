// These tests run the real main on a simulated machine.
import server/scenarios { CommandResult, run_command, write_file }

const trilogarithm: [u8] = embed "../examples/trilogarithm.txt"
const roots: [u8] = embed "../examples/roots.txt"
const caveat = "This is not proof that no relation exists. More digits may reveal one.\n"

fn with_tool(scene: fn()) { scenarios.run(main, autostart: false, scene) }

fn refusal(message: Str) -> CommandResult {
  CommandResult { exit_code: 2, stderr: "relate: {message}\n" }
}

test "a constant known to 200 places is identified" with scenarios {
  with_tool(() => {
    write_file("in", trilogarithm)
    expect run_command("linear in") == CommandResult {
      stdout: """
        24*x - 21*zeta3 + 2*pi^2*ln2 - 4*ln2^3 = 0
          Candidate supported by 199 digits, 40 of them withheld from the search.

        No convincing relation found among x, zeta3, pi^3, pi*ln2^2, ln2^3.
          The digits ran out at coefficients of about 31 digits.
          {caveat}
        """,
    }
  })
}

test "each number is tried for a polynomial" with scenarios {
  with_tool(() => {
    write_file("in", roots)
    expect run_command("polynomial in") == CommandResult {
      stdout: """
        a^6 - 9*a^4 - 4*a^3 + 27*a^2 - 36*a - 23 = 0
          Candidate supported by 199 digits, 40 of them withheld from the search.

        No convincing polynomial found for pi, up to degree 12.
          The digits ran out at coefficients of about 11 digits.
          {caveat}
        """,
    }

    expect run_command("polynomial --degree 5 in").exit_code == 1
    expect run_command("polynomial", input: "sqrt2/2 = 0.70710678118654752440").stdout
      .starts_with("2*(sqrt2/2)^2 - 1 = 0\n")
    expect run_command("polynomial", input: "2r = 2.82842712474619009760").stdout
      .starts_with("(2r)^2 - 8 = 0\n")
  })
}

test "a wrong last digit keeps the relation from being shown" with scenarios {
  with_tool(() => {
    expect run_command("linear", input: "x = 0.142857142857142857142\n1").stdout
      == "7*x - 1 = 0\n  Candidate supported by 20 digits, 4 of them withheld from the search.\n"
    expect run_command("linear -", input: "x = 0.142857142857142857144\n1") == CommandResult {
      exit_code: 1,
      stdout: """
        No relation confirmed for x, 1.
          A candidate fits 16 searched digits, but the withheld digits refute it.
          Check that the last digits supplied are right.
          {caveat}
        """,
    }
  })
}

test "too few digits find nothing, and prove nothing" with scenarios {
  with_tool(() => {
    expect run_command("linear", input: "3.14\n2.72\n1") == CommandResult {
      exit_code: 1,
      stdout: """
        No convincing relation found among x1, x2, 1.
          The digits ran out before even the smallest coefficients were covered.
          {caveat}
        """,
    }
  })
}

test "whole numbers, and names that need parentheses" with scenarios {
  with_tool(() => {
    expect run_command("linear", input: "a+b = 6\nc = -10")
      == CommandResult { stdout: "5*(a+b) + 3*c = 0\n  Exact: it involves only whole numbers.\n" }
  })
}

test "--withhold sets how many digits are kept back" with scenarios {
  with_tool(() => {
    numbers = "x = 0.142857142857142857142\n1"
    expect run_command("linear --withhold 15", input: numbers).stdout
      .contains("15 of them withheld")
    expect run_command("linear -w 21", input: numbers)
      == refusal("x has only 21 digits, so --withhold leaves none to search")
    expect run_command("linear -w 0", input: numbers).exit_code == 2
    expect run_command("linear -w {Int.max_value()}", input: numbers).stderr.contains("only 21")
  })
}

test "bad input is refused" with scenarios {
  with_tool(() => {
    expect run_command("linear x") == refusal("\"x\": no such file or folder")
    expect run_command("linear", input: "1.5") == refusal("linear needs at least two numbers")
    expect run_command("linear", input: "1\n1e5")
      == refusal("line 2: expected a decimal such as -3.14159, with no exponent")
    expect run_command("polynomial", input: "# nothing") == refusal("polynomial needs a number")
    expect run_command("polynomial -d 0", input: "1.5").exit_code == 2
    write_file("binary", [0xff, 0xfe])
    expect run_command("linear binary") == refusal("the input isn't UTF-8")
  })
}
