// The command: reads the numbers, runs the search that was asked for, and prints what it finds.
import cli
import io
import parallel
import system
import ./finding { Finding }
import ./identify { identify }
import ./input
import ./linear { linear_relations }
import ./polynomial { polynomial_relation }
import ./report
import ./subject { Subject, withhold, withholds }

// Looks for small whole-number relations among long decimals. FILE, or else standard input, has a
// number on each line, as NAME = DECIMAL or just DECIMAL. A number with no point is exact.
// One with a point may end with an exponent of up to three digits, as in 2.5e-7 or 2.5 E+02.
// A product such as pi^2*ln2 or 1/pi may stand for any DECIMAL. The constants are pi, e, gamma,
// catalan, ln2 to ln999999, sqrt2 to sqrt999999, and zeta2 to zeta99. Each may have a power from ^1
// to ^99. They're joined by * or /, with no spaces, and may follow 1/.
// For identify, the first number is the unknown, and 1 and the others are what it may be made of.
// With only the unknown, that list is 1, sqrt2, sqrt3, sqrt5, e, gamma, pi, pi*sqrt2, pi*sqrt3,
// 1/pi, ln2, ln3, pi^2, pi*ln2, ln2^2, catalan, zeta3, pi^3, pi^2*ln2, pi*catalan, ln2^3, pi^4,
// zeta5.
data Options {
  withhold: Count?,  // how many of each decimal's last digits to keep from the search (a fifth)
  command: Command,
}

type Command =
  | linear(file: cli.FileOrDash?)                  // find combinations of the numbers that cancel
  | polynomial(file: cli.FileOrDash?, Polynomial)  // find a polynomial that each number satisfies
  | identify(file: cli.FileOrDash?)                // find a formula for the first number

data Polynomial {
  degree: Count = 12,  // the highest degree to try
}

type Count = Int where it >= 1, "has to be at least 1"

Options is cli.Cli { withhold as "-w --withhold N", command as "COMMAND" }
Polynomial is cli.Cli { degree as "-d --degree N" }

type Refusal { message: Text }

fn read_subjects(
  file: cli.FileOrDash?,
  withheld: Count?,
  adds_list: Bool = false,
) -> List<Subject> {
  // The whole input is read, and each of its numbers is kept.
  claim if succeeds {
    any io.Reader.read_all(_, _) returned bytes {
      any input.parse(text) returned constants {
        kept = if adds_list { input.with_list(constants, text) } else { constants }
        text.bytes == bytes and result.map(subject => subject.constant) == kept
      }
    }
  }

  claim if succeeds {
    every subject in result { withholds(subject, withheld) }
  }

  bytes = io.reader_or_stdin(file?.path()).read_all() catch e { fail Refusal { message: "{e}" } }
  text = bytes.utf8() else fail Refusal { message: "the input isn't UTF-8" }
  constants = input.parse(text) catch e {
    fail Refusal { message: "line {e.line_number}: {e.problem.message}" }
  }

  kept = if adds_list { input.with_list(constants, text) } else { constants }
  kept.map(constant => withhold(constant, withheld)) catch e {
    fail Refusal {
      message: "{e.name} has only {e.digits.with_noun("digit")}, so --withhold leaves none to search",
    }
  }
}

fn run(options: Options) -> List<Finding> {
  // The digits are withheld as the command line says.
  claim before read_subjects(_, count, _) { count == options.withhold }

  match options.command {
    :linear(file) => {
      subjects = read_subjects(file, options.withhold)
      if subjects.size < 2 {
        fail Refusal { message: "linear needs at least two numbers" }
      }

      linear_relations(subjects)
    }
    :polynomial(file, polynomial) => {
      subjects = read_subjects(file, options.withhold)
      if subjects.is_empty() { fail Refusal { message: "polynomial needs a number" } }
      parallel.map(subjects, subject => polynomial_relation(subject, polynomial.degree))
    }
    :identify(file) => {
      subjects = read_subjects(file, options.withhold, adds_list: true)
      unknown = subjects.first() else fail Refusal { message: "identify needs a number" }
      name = unknown.constant.name
      if subjects[1..].any(other => other.constant.name == name) {
        fail Refusal { message: "the unknown is named {name}, like a number on the list" }
      }

      [identify(subjects)]
    }
  }
}

// Exits with 0 if a relation is shown, 1 if none is, 2 for bad input and 3 if output was lost.
fn main() -> u8 {
  // Apart from the help, all that's printed is the findings' descriptions.
  claim never uses Stdout except [io.write_stdout, cli.read, cli.report]
  claim before io.write_stdout(output) {
    (any cli.read() failed stop { output == stop.help.map(line => "{line}\n").join("").bytes })
      or any run(_) returned findings {
        output == findings.map(finding => "{report.describe(finding)}\n").join("\n").bytes
      }
  }

  // The library can't report lost output as 3, so it never gets to print.
  claim before cli.read(prints_help: is_printed) { not is_printed }
  claim before cli.report(problem) { problem.reason is not :help }
  claim io.write_stdout.calls.size <= 1
  claim if io.write_stdout.calls.size > 0 and result != 3 { io.write_stdout returned _ }

  options = cli.read<Options>("relate", prints_help: false) catch e {
    if e.reason is not :help { return cli.report(e) }
    return print(e.help.map(line => "{line}\n").join(""), 0)
  }

  findings = run(options) catch e {
    return io.report(2, "relate: {system.unquoted_line(e.message)}")
  }

  code: u8 = if findings.any(finding => finding.is_relation()) { 0 } else { 1 }
  print(findings.map(finding => "{report.describe(finding)}\n").join("\n"), code)
}

// Returns this exit code, unless the output is lost.
fn print(output: Str, code: u8) -> u8 {
  io.write_stdout(output) catch e { return io.report(3, "relate: the output is incomplete: {e}") }
  code
}
