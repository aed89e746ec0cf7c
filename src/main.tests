// These tests run the real main on a simulated machine. This file has the helpers and the tests of
// the command line, and each main_*.tests file has one topic.
import server/scenarios { CommandResult, run_command, write_file }

with scenarios

// Runs the command, with this on its standard input.
pub fn relate(arguments: Str, numbers: Str = "") -> CommandResult {
  on_new_machine(() => run_command(arguments, input: numbers))
}

// Runs the command on a file that has these contents.
pub fn relate_file(arguments: Str, contents: [u8]) -> CommandResult {
  on_new_machine(() => {
    write_file("in", contents)
    run_command("{arguments} in")
  })
}

fn on_new_machine(scene: fn() -> CommandResult) -> CommandResult {
  var done: CommandResult? = none
  scenarios.run(main, autostart: false, () => { done = scene() })
  done else panic("the scene didn't run")
}

// These three give all that a run prints, and its exit code.
pub fn finds(reports: [Text]) -> CommandResult { CommandResult { stdout: reports.join("\n") } }

pub fn finds_none(reports: [Text]) -> CommandResult {
  CommandResult { exit_code: 1, stdout: reports.join("\n") }
}

pub fn refusal(message: Str) -> CommandResult {
  CommandResult { exit_code: 2, stderr: "relate: {message}\n" }
}

// The rest give each kind of report word for word, and share nothing with report.stet.
const caveat = "  This is not proof that no relation exists. More digits may reveal one.\n"

pub fn supported(equation: Str, digits: Int, withheld: Int) -> Text {
  "{equation}\n  Candidate supported by {digits} digits, {withheld} of them withheld from the search.\n"
}

pub fn exactly(equation: Str) -> Text { "{equation}\n  Exact: it involves only whole numbers.\n" }

pub fn refuted(names: Str, digits: Int) -> Text {
  "No relation confirmed for {names}.\n"
    + "  A candidate fits {digits} searched digits, but the withheld digits refute it.\n"
    + "  Check that the last digits supplied are right.\n{caveat}"
}

pub fn no_relation(names: Str, reach: Int) -> Text {
  "No convincing relation found among {names}.\n{ran_out(reach)}{caveat}"
}

pub fn no_polynomial(name: Str, degree: Int, reach: Int) -> Text {
  "No convincing polynomial found for {name}, up to degree {degree}.\n{ran_out(reach)}{caveat}"
}

pub fn no_formula(name: Str, list: Str, reach: Int) -> Text {
  "No formula found for {name}.\n  Tried {list}.\n{ran_out(reach)}{caveat}"
}

fn ran_out(reach: Int) -> Text {
  match reach {
    0 => "  The digits ran out before even the smallest coefficients were covered.\n"
    1 => "  The digits ran out at coefficients of about 1 digit.\n"
    else => "  The digits ran out at coefficients of about {reach} digits.\n"
  }
}

test "bad input is refused" {
  expect relate("linear x") == refusal("\"x\": no such file or folder")
  expect relate("linear", "1.5") == refusal("linear needs at least two numbers")
  expect relate("linear", "1\n1e5") == refusal(
    "line 2: expected a decimal such as -3.14159 or 2.5e-7 (an exponent needs a point before it, and has one to three digits), or a product of the constants in --help, such as pi^2*ln2"
  )
  expect relate("polynomial", "# nothing") == refusal("polynomial needs a number")
  expect relate("polynomial -d 0", "1.5").exit_code == 2
  expect relate_file("linear", [0xff, 0xfe]) == refusal("the input isn't UTF-8")
}

test "--withhold sets how many digits are kept back" {
  numbers = "x = 0.142857142857142857142\n1"
  expect relate("linear --withhold 15", numbers).stdout.contains("15 of them withheld")
  expect relate("linear -w 21", numbers)
    == refusal("x has only 21 digits, so --withhold leaves none to search")
  expect relate("linear -w 0", numbers).exit_code == 2
  expect relate("linear -w {Int.max_value()}", numbers).stderr.contains("only 21")
}

test "the help gives the constants, and the list that's really used" {
  help = relate("--help").stdout.words().list().join(" ")
  expect help.contains("pi, e, gamma, catalan, ln2 to ln999999, sqrt2 to sqrt999999, and zeta2")
  expect help.contains("may end with an exponent")
  tried = relate("identify", "0.5").stdout.lines()[1].trim_prefix("  Tried ")
  expect help.contains("that list is {tried}")
}
