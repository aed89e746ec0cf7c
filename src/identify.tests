import ./report
import ./subject { withhold }

// Returns the lines of the report on these numbers, which have spaces between them.
fn identified(numbers: Str) -> List<Text> {
  text = numbers.replace(" ", "\n")
  subjects = input.with_list(input.parse(text), text).map(constant => withhold(constant, none))
  report.describe(identify(subjects)).lines().map(line => "{line.trim()}")
}

test "the order of the list decides which numbers a formula uses" {
  expect identified("x=ln12 ln2 ln3 ln6")[0] == "x = 2*ln2 + ln3"
  expect identified("x=ln12 ln6 ln3 ln2")[0] == "x = 2*ln6 - ln3"
  expect identified("x=ln3 ln4 ln2 ln36 ln6 ln3")[0] == "x = (-ln4 + ln36)/2"
  expect identified("x=sqrt9 seven=7 sqrt4 half=0.50000000000000")[0] == "x = 3"
}

test "a formula is found though the earlier number makes it too large to search for" {
  expect identified("x=3.71828278242107910816 pi^20 e zeta20")[0]
    == "x = (174611*pi^20 + 1531329465290625*e)/1531329465290625"
}

test "an earlier number is used even if it's shorter" {
  expect identified("x=pi*sqrt4 a=3.14159265358979 pi")
    == ["x = 2*a", "Candidate supported by 14 digits, 3 of them withheld from the search."]

  // Its digits can't support the 1 in 10^12*pi + 1.
  expect identified(
    "x=3141592653590.7932384626433832795028841971693993751058209749445923078164062862089986 a=3.14159265 pi"
  )[0] == "No formula found for x."
}

test "the list's own relations and near misses aren't shown" {
  wrong = "p=3.14159265358979323846264338327950288419716939947511"
  expect identified("x=gamma ln2 ln4 {wrong} pi")[..2]
    == ["No formula found for x.", "Tried 1, ln2, ln4, p, pi."]
  expect identified("x=pi/sqrt4 ln2 ln4 {wrong} pi")[0] == "x = pi/2"
  expect identified("x=pi/sqrt4 ln2 ln4 {wrong}")[0] == "No relation confirmed for x, p."
}
