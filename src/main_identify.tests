// What `identify` reports.
import server/scenarios
import ./main {
  exactly, finds, finds_none, no_formula, refusal, refuted, relate, relate_file, supported,
}

with scenarios

test "a formula is found from the standard list" {
  numbers = "x = 0.53721319360804020094062322559496582667040249934037817068976193071832408092013839733041235997543967004814697467737115320710395540661047805813283653007359265627073790122413973595273489151239916518421768"
  expect relate("identify", numbers)
    == finds([supported("x = (21*zeta3 - 2*pi^2*ln2 + 4*ln2^3)/24", 200, withheld: 40)])
}

test "24 digits are enough for two of the standard list" {
  numbers = "4.92854773299606427158086"
  expect relate("identify", numbers)
    == finds([supported("x1 = (-35 + 88*pi*sqrt3 - 81*ln3)/72", 23, withheld: 4)])
}

test "a formula is found from my own list" {
  numbers = """
    s = 0.5582373008332086382515173793324727859623592055272961284903219162355951927088939443997049314014782055
    li4 = 0.517479061673899386330758161898862945622377475141379258244319347977008281581864976936485777826560900647722864999993500396
    pi^4
    pi^2*ln2^2
    ln2*zeta3
    ln2^4
    """
  expect relate_file("identify", numbers)
    == finds([supported("s = (720*li4 + pi^4 - 90*ln2*zeta3 + 30*ln2^4)/720", 99, withheld: 20)])
}

test "a formula doesn't use a combination of earlier numbers" {
  numbers = """
    x = 1.691255845028343181549585096369524673790409244590847423736422
    zeta2
    pi^2
    ln6
    ln2
    ln3
    """
  expect relate("identify", numbers)
    == finds([supported("x = (-1 + 4*zeta2 - 2*ln6 + 2*ln2)/2", 60, withheld: 12)])
}

test "a near miss is reported if there's no formula" {
  numbers = "x = 0.58224052646501250590265632015968010874419847480612642543434704787317104407168320081684031858791585718564436065048914659918679813682336964237877382572501099299627432228443310037999929159924819835196553"
  expect relate("identify", numbers) == finds_none([refuted("x, pi^2, ln2^2", 159)])
}

test "finding no formula names the whole list" {
  numbers = "x = 0.1234"
  expect relate("identify", numbers) == finds_none([
    no_formula(
      "x",
      "1, sqrt2, sqrt3, sqrt5, e, gamma, pi, pi*sqrt2, pi*sqrt3, 1/pi, ln2, ln3, pi^2, pi*ln2, ln2^2, catalan, zeta3, pi^3, pi^2*ln2, pi*catalan, ln2^3, pi^4, zeta5",
      reach: 0,
    ),
  ])
}

test "1 is first on the list, whether or not I give it" {
  ones = each("", "1", "1 = 1.000")
  expect relate("identify", "x = -0.30685281944005469058\nln2\n{ones}").stdout
    .starts_with("x = -1 + ln2\n")
  expect relate("identify", "gamma\npi\n{ones}\nln2")
    == finds_none([no_formula("gamma", "1, pi, ln2", reach: 39)])
  expect relate("identify", "pi\n1").stdout.contains("Tried 1.\n")
}

test "the unknown may be a whole number or a product, and its digits are withheld" {
  expect relate("identify", "n = -12") == finds([exactly("n = -12")])
  expect relate("identify -w 7", "zeta4") == finds([supported("zeta4 = pi^4/90", 198, withheld: 7)])
}

test "identify refuses bad input" {
  expect relate("identify", "# nothing") == refusal("identify needs a number")
  for (numbers, name) in [("e = 2.5", "e"), ("1/pi", "1/pi"), ("1", "1"), ("1 = 1.00\npi", "1")] {
    expect relate("identify", numbers)
      == refusal("the unknown is named {name}, like a number on the list")
  }

  expect relate("identify", "e = 2.5\ne") == refusal("line 2: an earlier number has the same name")
  done = relate("identify", "x = 1.2020569031595942853997\npi^3\nzeta1\n")
  expect done.exit_code == 2 and done.stdout == "" and done.stderr.starts_with("relate: line 3: ")
}
