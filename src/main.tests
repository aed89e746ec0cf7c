// These tests run the real main on a simulated machine.
import big { Integer, Nat }
import random
import server/scenarios { CommandResult, run_command, write_file }
import ./interval { Interval, power_of_ten }
import ./samples { plant, positive_root, random_integer, written }

const trilogarithm: [u8] = embed "../examples/trilogarithm.txt"
const roots: [u8] = embed "../examples/roots.txt"

with scenarios

// Runs the command, with this on its standard input.
pub fn relate(arguments: Str, numbers: Str = "") -> CommandResult {
  on_new_machine(() => run_command(arguments, input: numbers))
}

// Runs the command on a file that has these contents.
pub fn relate_file(arguments: Str, contents: [u8]) -> CommandResult {
  on_new_machine(() => {
    write_file("in", contents)
    run_command("{arguments} in")
  })
}

fn on_new_machine(scene: fn() -> CommandResult) -> CommandResult {
  var done: CommandResult? = none
  scenarios.run(main, autostart: false, () => { done = scene() })
  done else panic("the scene didn't run")
}

// These three give all that a run prints, and its exit code.
pub fn finds(reports: [Text]) -> CommandResult { CommandResult { stdout: reports.join("\n") } }

pub fn finds_none(reports: [Text]) -> CommandResult {
  CommandResult { exit_code: 1, stdout: reports.join("\n") }
}

pub fn refusal(message: Str) -> CommandResult {
  CommandResult { exit_code: 2, stderr: "relate: {message}\n" }
}

// The rest give each kind of report word for word, and share nothing with report.stet.
const caveat = "  This is not proof that no relation exists. More digits may reveal one.\n"

pub fn supported(equation: Str, digits: Int, withheld: Int) -> Text {
  "{equation}\n  Candidate supported by {digits} digits, {withheld} of them withheld from the search.\n"
}

pub fn exactly(equation: Str) -> Text { "{equation}\n  Exact: it involves only whole numbers.\n" }

pub fn refuted(names: Str, digits: Int) -> Text {
  "No relation confirmed for {names}.\n"
    + "  A candidate fits {digits} searched digits, but the withheld digits refute it.\n"
    + "  Check that the last digits supplied are right.\n{caveat}"
}

pub fn no_relation(names: Str, reach: Int) -> Text {
  "No convincing relation found among {names}.\n{ran_out(reach)}{caveat}"
}

pub fn no_polynomial(name: Str, degree: Int, reach: Int) -> Text {
  "No convincing polynomial found for {name}, up to degree {degree}.\n{ran_out(reach)}{caveat}"
}

pub fn no_formula(name: Str, list: Str, reach: Int) -> Text {
  "No formula found for {name}.\n  Tried {list}.\n{ran_out(reach)}{caveat}"
}

fn ran_out(reach: Int) -> Text {
  match reach {
    0 => "  The digits ran out before even the smallest coefficients were covered.\n"
    1 => "  The digits ran out at coefficients of about 1 digit.\n"
    else => "  The digits ran out at coefficients of about {reach} digits.\n"
  }
}

test "a constant known to 200 places is identified" {
  expect relate_file("linear", trilogarithm) == finds([
    supported("24*x - 21*zeta3 + 2*pi^2*ln2 - 4*ln2^3 = 0", 199, withheld: 40),
    no_relation("x, zeta3, pi^3, pi*ln2^2, ln2^3", reach: 31),
  ])
}

test "each number is tried for a polynomial" {
  expect relate_file("polynomial", roots) == finds([
    supported("a^6 - 9*a^4 - 4*a^3 + 27*a^2 - 36*a - 23 = 0", 199, withheld: 40),
    no_polynomial("pi", 12, reach: 11),
  ])

  expect relate_file("polynomial --degree 5", roots).exit_code == 1
  expect relate("polynomial", "sqrt2/2 = 0.70710678118654752440").stdout
    .starts_with("2*(sqrt2/2)^2 - 1 = 0\n")
  expect relate("polynomial", "2r = 2.82842712474619009760").stdout.starts_with("(2r)^2 - 8 = 0\n")
}

test "a wrong last digit keeps the relation from being shown" {
  expect relate("linear", "x = 0.142857142857142857142\n1")
    == finds([supported("7*x - 1 = 0", 20, withheld: 4)])
  expect relate("linear -", "x = 0.142857142857142857144\n1") == finds_none([refuted("x, 1", 16)])
}

test "too few digits find nothing, and prove nothing" {
  expect relate("linear", "3.14\n2.72\n1") == finds_none([no_relation("x1, x2, 1", reach: 0)])
}

test "whole numbers, and names that need parentheses" {
  expect relate("linear", "a+b = 6\nc = -10") == finds([exactly("5*(a+b) + 3*c = 0")])
}

test "a name that's pasted from a typeset page gets parentheses too" {
  expect relate("linear", "π−3 = 0.141592653589793238\nφ = 0.283185307179586477").stdout
    .starts_with("2*(π−3) - φ = 0\n")
  expect relate("polynomial", "√2−1 = 0.41421356237309504880").stdout
    .starts_with("(√2−1)^2 + 2*(√2−1) - 1 = 0\n")
}

test "a name can't be a different number" {
  expect relate("linear", "1 = 3.14159265358979323846\nx = 6.28318530717958647693")
    == refusal("line 1: the name before = is a different number")
  expect relate("linear", "pi\n2.5e3 = 3.14159265358979323846")
    == refusal("line 2: the name before = is a different number")
  expect relate("linear", "2.5e3 = 2500.00000000000000000000\n1")
    == finds([supported("2.5e3 - 2500 = 0", 23, withheld: 4)])
  expect relate("linear", "x = 0.25000000000000000000\n1 = 1.00000000000000000000").stdout
    .starts_with("4*x - 1 = 0\n")
}

test "--withhold sets how many digits are kept back" {
  numbers = "x = 0.142857142857142857142\n1"
  expect relate("linear --withhold 15", numbers).stdout.contains("15 of them withheld")
  expect relate("linear -w 21", numbers)
    == refusal("x has only 21 digits, so --withhold leaves none to search")
  expect relate("linear -w 0", numbers).exit_code == 2
  expect relate("linear -w {Int.max_value()}", numbers).stderr.contains("only 21")
}

test "withholding less doesn't lose the relations" {
  numbers = """
    a = 808865075.4951411705179637765271286868712
    b = -1617730150.990282341035927553054257373742
    c = 1.913729217228203141839551200303512916300
    d = 1617730150.033425453568984605772749717222
    e = -0.9568723297612601945580435437825405178703
    """
  for withheld in 1..=6 {
    shown = relate("linear -w {withheld}", numbers).stdout.lines()
    expect shown.filter(line => line.ends_with(" = 0")) == ["b + c + d + e = 0", "2*a + b = 0"]
  }

  unknown = "x = 5662055503.58757013883637458088187875320"
  expect relate("identify --withhold 2", "{unknown}\n{numbers}")
    == finds([supported("x = -9*a - 9*c + 8*d", 38, withheld: 2)])
}

test "bad input is refused" {
  expect relate("linear x") == refusal("\"x\": no such file or folder")
  expect relate("linear", "1.5") == refusal("linear needs at least two numbers")
  expect relate("linear", "1\n1e5") == refusal(
    "line 2: expected a decimal such as -3.14159 or 2.5e-7 (an exponent needs a point before it, and has one to three digits), or a product of the constants in --help, such as pi^2*ln2"
  )
  expect relate("polynomial", "# nothing") == refusal("polynomial needs a number")
  expect relate("polynomial -d 0", "1.5").exit_code == 2
  expect relate_file("linear", [0xff, 0xfe]) == refusal("the input isn't UTF-8")
}

test "a later relation is reduced by an earlier one" {
  numbers = """
    h1 = 1024.348974526580572231592798021748291490146647119740405661686974
    h2 = 32.144760409444467716272330080168059209769508504559297171199973
    h3 = 4.283358575642394689121764543629603222477625026157103816712162
    h4 = 1.036927755143369926331365486457034168057080919501912811974193
    """
  expect relate("linear", numbers) == finds([
    supported("h2 - 31*h4 = 0", 60, withheld: 12),
    supported("h1 - 32*h2 + h3 = 0", 61, withheld: 12),
    no_relation("h3, h4", reach: 23),
  ])
}

test "a formula for pi gets its smallest coefficients" {
  numbers = """
    pi = 3.1415926535897932384626433832795028841972
    a2 = 0.4636476090008061162142562314612144020285
    a3 = 0.3217505543966421934014046143586613190208
    a7 = 0.1418970546041639228128516171025530830078
    """
  expect relate("linear", numbers) == finds([
    supported("a2 - a3 - a7 = 0", 39, withheld: 8),
    supported("pi - 4*a2 - 4*a3 = 0", 39, withheld: 8),
    no_relation("a3, a7", reach: 15),
  ])
}

test "whole numbers get their smallest relations" {
  numbers = """
    a = 6
    b = 10
    c = 15
    """
  expect relate("linear", numbers) == finds([exactly("3*b - 2*c = 0"), exactly("5*a - 2*c = 0")])
}

test "a relation that's a fraction of two others is shown in place of one" {
  numbers = """
    a = 75.3982236861550377231034411987080692207321
    b = 56.5486677646162782923275808990310519155490
    c = 40.8407044966673121000143639826335374945632
    """
  expect relate("linear", numbers) == finds([
    supported("3*a - 4*b = 0", 41, withheld: 8),
    supported("a + 3*b - 6*c = 0", 41, withheld: 8),
  ])
}

test "relations of equal size are in the order of their numbers" {
  numbers = """
    p1 = 1.6180339887498948482045868343656381177203
    p2 = 2.6180339887498948482045868343656381177203
    p3 = 4.2360679774997896964091736687312762354406
    p4 = 6.8541019662496845446137605030969143531609
    p5 = 11.0901699437494742410229341718281905886015
    """
  expect relate("linear", numbers) == finds([
    supported("p1 + p2 - p3 = 0", 40, withheld: 8),
    supported("p2 + p3 - p4 = 0", 40, withheld: 8),
    supported("p3 + p4 - p5 = 0", 40, withheld: 8),
    no_relation("p4, p5", reach: 16),
  ])
}

test "a relation keeps its digits, though a short number would make it smaller" {
  numbers = """
    a = 3.1415926535897932384626433832795028841971693993751058209749445923078164062862089986280348253421170680
    b = 314.1592653589793238462643383279502884197169399375105820974944592307816406286208998628034825342117067982
    c = 31.415926535897932384626433832795
    """
  expect relate("linear", numbers) == finds([
    supported("10*a - c = 0", 31, withheld: 6),
    supported("100*a - b = 0", 100, withheld: 20),
  ])
}

const multiples_of_pi = """
  a = 3.14159265358979323846264338327950288419716939937510582097494e+12
  b = 9.42477796076937971538793014984
  c = 4.1887902047863909846
  d = 1.57079632679489661923132169163975144209858469968755291048747
  """

test "a large number beside related ones of different lengths gets an answer" {
  rows = relate("linear", multiples_of_pi).stdout
    .lines()
    .filter(line => line.ends_with(" = 0"))
    .map(line => ["a", "b", "c", "d"].map(name => {
      printed_terms(line).first_where(term => term.1 == name)?.0 else Integer.from_int(0)
    }))

  wanted = [[0, 1, 0, -6], [0, 0, 3, -8], [1, 0, 0, -2_000_000_000_000]]
  expect rows.size == 3 and samples.rank(rows) == 3
  expect samples.rank(rows + wanted.map(row => samples.integers(row))) == 3

  unknown = "x = 1047197551196.93107948754779442650096139905646645836860699165"
  expect relate("identify", "{unknown}\n{multiples_of_pi}")
    == finds([supported("x = (1 + a)/3", 58, withheld: 9)])

  fractions = "3.141592920353982300884955752212389380531\n1.25000000000\n825.0000000000000"
  expect relate("linear", "{fractions}\n1000000000000000000").stdout.count(" = 0") == 3
}

test "relations come before a near miss that was found first" {
  numbers = """
    a = 3.14159265358979323846264338327950288419716939937511
    b = 3.14159265358979323846264338327950288419716939937881
    c = 2.71828182845904523536028747135266249775724709369996
    d = 73.46707644483906041514290463115304047992559712702593
    """
  expect relate("linear", numbers) == finds([
    supported("1000*c - 37*d = 0", 50, withheld: 10),
    refuted("a, b", 40),
    no_relation("b, c", reach: 20),
  ])
}

test "a near miss at the very edge of the digits is reported" {
  numbers = """
    x = 0.634082311972999202722229803817620258263878807786281934466306
    pi = 3.141592653589793238462643383279502884197169399375105820974945
    e = 2.718281828459045235360287471352662497757247093699959574966968
    ln2 = 0.693147180559945309417232121458176568075500134360255254120680
    zeta3 = 1.202056903159594285399738161511449990764986292340498881792272
    """
  expect relate("linear", numbers)
    == finds_none([refuted("x, pi, e, ln2, zeta3", 47), no_relation("x, e, ln2, zeta3", reach: 11)])
}

test "two nearly equal numbers don't hide a relation between shorter ones" {
  numbers = """
    1
    z = 1.0000000000000000000000000000000000000001414213562373095048801688724210
    a = 3.141592653589793238462643383280
    b = 9.424777960769379715387930149839
    """
  done = relate("linear", numbers)
  expect done.exit_code == 0 and done.stdout.count(" = 0") == 1
  expect done.stdout.starts_with("3*a - b = 0\n  Candidate supported by 30 digits, 6 of them")
}

test "nor one between a short number and long ones" {
  numbers = """
    pi = 3.14159265358979323846264338327950288419716939937510582097494459230781640628620899862803482534211706798214808651328230664709384460955058223172535940812848111745028410270193852110555964462294895493038196
    m = 3.14159265358979323846264338327950288419717081358866819406999339399654061598428756829991020229019024466188607724576076875413269499708490987329809442197471202974730902753799437184277228874444605486621338
    pi2 = 9.86960440108935861883449099987615113531369940724079062641334937622004482241920524300177340371855223182402591377402314407777234812203004672761061767798519766099039985620657563057150604123284032878086935
    ln2 = 0.69314718055994530941723212145817656807550013436025525412068000949339362196969471560586332699641868754200148102057068573368552023575813055703267075163507596193072757082837143519030703862389167347112335
    x = 2.338081247408171745889647288104
    """
  done = relate("linear", numbers)
  expect done.exit_code == 0 and done.stdout.count(" = 0") == 1
  expect done.stdout.starts_with("pi2 + 6*ln2 - 6*x = 0\n")
}

test "a short number beside two that nearly cancel gets nothing by chance" {
  pair = """
    a = 734926383541314085951.964638911975976411890823206973663685490
    b = 734926383541314085955.262345948868450375137397067557330050283
    """
  numbers =
    each("x = 0.0000029775625\n{pair}", "x = 7.154e-7\n1\nzeta20", "x = 7.74240e-10\n1\nzeta30")
  done = relate("linear", numbers)
  expect done.exit_code == 1 and not done.stdout.contains("refute")
}

test "with enough digits, it gets its relation" {
  expect relate("linear", "x = 0.0000007154715254045971\n1\nzeta20") == finds([
    supported("4*x + 3 - 3*zeta20 = 0", 21, withheld: 3),
    no_relation("1, zeta20", reach: 79),
  ])
}

test "a product stands for a decimal in each command" {
  expect relate("linear", "z = zeta4/pi\npi^3\n")
    == finds([supported("90*z - pi^3 = 0", 199, withheld: 39)])

  expect relate("polynomial", "sqrt2/sqrt3").stdout.starts_with("3*(sqrt2/sqrt3)^2 - 2 = 0\n")
  expect relate("linear -w 200", "pi\ne")
    == refusal("pi has only 200 digits, so --withhold leaves none to search")
}

test "a formula is found from the standard list" {
  numbers = "x = 0.53721319360804020094062322559496582667040249934037817068976193071832408092013839733041235997543967004814697467737115320710395540661047805813283653007359265627073790122413973595273489151239916518421768"
  expect relate("identify", numbers)
    == finds([supported("x = (21*zeta3 - 2*pi^2*ln2 + 4*ln2^3)/24", 200, withheld: 40)])
}

test "24 digits are enough for two of the standard list" {
  numbers = "4.92854773299606427158086"
  expect relate("identify", numbers)
    == finds([supported("x1 = (-35 + 88*pi*sqrt3 - 81*ln3)/72", 23, withheld: 4)])
}

test "a formula doesn't use a combination of earlier numbers" {
  numbers = """
    x = 1.691255845028343181549585096369524673790409244590847423736422
    zeta2
    pi^2
    ln6
    ln2
    ln3
    """
  expect relate("identify", numbers)
    == finds([supported("x = (-1 + 4*zeta2 - 2*ln6 + 2*ln2)/2", 60, withheld: 12)])
}

test "a formula is found from my own list" {
  numbers = """
    s = 0.5582373008332086382515173793324727859623592055272961284903219162355951927088939443997049314014782055
    li4 = 0.517479061673899386330758161898862945622377475141379258244319347977008281581864976936485777826560900647722864999993500396
    pi^4
    pi^2*ln2^2
    ln2*zeta3
    ln2^4
    """
  expect relate_file("identify", numbers)
    == finds([supported("s = (720*li4 + pi^4 - 90*ln2*zeta3 + 30*ln2^4)/720", 99, withheld: 20)])
}

test "a near miss is reported if there's no formula" {
  numbers = "x = 0.58224052646501250590265632015968010874419847480612642543434704787317104407168320081684031858791585718564436065048914659918679813682336964237877382572501099299627432228443310037999929159924819835196553"
  expect relate("identify", numbers) == finds_none([refuted("x, pi^2, ln2^2", 159)])
}

test "finding no formula names the whole list" {
  numbers = "x = 0.1234"
  expect relate("identify", numbers) == finds_none([
    no_formula(
      "x",
      "1, sqrt2, sqrt3, sqrt5, e, gamma, pi, pi*sqrt2, pi*sqrt3, 1/pi, ln2, ln3, pi^2, pi*ln2, ln2^2, catalan, zeta3, pi^3, pi^2*ln2, pi*catalan, ln2^3, pi^4, zeta5",
      reach: 0,
    ),
  ])
}

test "1 is first on the list, whether or not I give it" {
  ones = each("", "1", "1 = 1.000")
  expect relate("identify", "x = -0.30685281944005469058\nln2\n{ones}").stdout
    .starts_with("x = -1 + ln2\n")
  expect relate("identify", "gamma\npi\n{ones}\nln2")
    == finds_none([no_formula("gamma", "1, pi, ln2", reach: 39)])
  expect relate("identify", "pi\n1").stdout.contains("Tried 1.\n")
}

test "the unknown may be a whole number or a product, and its digits are withheld" {
  expect relate("identify", "n = -12") == finds([exactly("n = -12")])
  expect relate("identify -w 7", "zeta4") == finds([supported("zeta4 = pi^4/90", 198, withheld: 7)])
}

test "identify refuses bad input" {
  expect relate("identify", "# nothing") == refusal("identify needs a number")
  for (numbers, name) in [("e = 2.5", "e"), ("1/pi", "1/pi"), ("1", "1"), ("1 = 1.00\npi", "1")] {
    expect relate("identify", numbers)
      == refusal("the unknown is named {name}, like a number on the list")
  }

  expect relate("identify", "e = 2.5\ne") == refusal("line 2: an earlier number has the same name")
  done = relate("identify", "x = 1.2020569031595942853997\npi^3\nzeta1\n")
  expect done.exit_code == 2 and done.stdout == "" and done.stderr.starts_with("relate: line 3: ")
}

test "an unnamed number may have an exponent" {
  numbers = "1.264489267349618680213759577639972945688e-3"
  expect relate("identify", numbers) == finds([supported("x1 = (22 - 7*pi)/7", 42, withheld: 8)])
}

test "an exponent may follow a space, beside the constant e" {
  numbers = """
    gap = 2.6676418906242231236893288649633380405 E-07  # as printed
    pi
    e
    """
  expect relate("identify --withhold 7", numbers)
    == finds([supported("gap = (355 - 113*pi)/113", 44, withheld: 7)])
}

test "polynomials are found for numbers with exponents" {
  numbers = """
    u = 1.4867677997394958421382933796916132028035361748199e-4
    v = -1.9399484522385712843753699512432885254879709421338E+02
    """
  expect relate("polynomial", numbers) == finds([
    supported("u^2 - 6726*u + 1 = 0", 49, withheld: 10),
    supported("v^2 + 194*v + 1 = 0", 48, withheld: 9),
  ])
}

test "an exponent may end grouped and continued digits" {
  numbers = """
    # from a table
    a = 9.7409091034 0024372364 4033268870 \\
      5111249727 5856726854 2169146786e1
    z = 1.082323233711138191516003696541167902774750951918726907682976e0
    """
  expect relate_file("linear", numbers) == finds([supported("a - 90*z = 0", 59, withheld: 11)])
}

test "products get their digits from the number written out" {
  numbers = """
    x = 1.5777218104420236166444327830159601782237092386241527759142745731418309191810865219995060715542412721297137679036503183586714031662525039553686405681209466431725709174961502319085611845967194429689282e-30
    zeta99
    """
  expect relate("identify", numbers) == finds([supported("x = -1 + zeta99", 229, withheld: 40)])
}

test "an exponent that moves the point past the last digit adds no digits" {
  exponent = each(0, 18, 19, 20, 60, 999)
  x = "x = 1.4142135623730950488e{exponent}\n"
  expect relate("linear", "{x}y = 4.2426406871192851464e{exponent}")
    == finds([supported("3*x - y = 0", 19, withheld: 4)])
  expect relate("linear", "{x}y = 4.2426406871192851469e{exponent}").stdout
    .starts_with("No relation confirmed for x, y.\n  A candidate fits 15 searched digits")
  expect relate("identify -w 6", "{x}y = 2.8284271247461900977e{exponent}")
    == finds([supported("x = y/2", 18, withheld: 6)])
  expect relate("polynomial -w 20", x)
    == refusal("x has only 20 digits, so --withhold leaves none to search")
}

test "nor does it make a number exact" {
  expect relate("linear", "1.5e{each(1, 3, 50)}\n3.0e3\n1").exit_code == 1
  expect relate("{each("polynomial", "identify")}", "1.5e3").exit_code == 1
}

test "among large numbers, an unrelated short one doesn't hide a relation" {
  numbers = """
    x = 6.648874027026524883237947640336382576641e30
    a = 3.141592653589793238462643383279502884197e30
    b = 2.718281828459045235360287471352662497757e30
    c = 6.0221407e30
    """
  list = """
    x = -1.637936464255311503633719082978224237248e31
    a = 5.508911619456655476452673129445191166672e30
    b = 2.455804362282155653254866987233672236801e30
    c = 7.745789418943827552213304014612500746449e30
    d = 9.712366502573483437835069888641222888165e30
    s = 1.6972599e30
    """
  expect relate("linear", numbers).stdout
    .starts_with("17*x - 23*a - 15*b = 0\n  Candidate supported by 39 digits")
  expect relate("identify", list)
    == finds([supported("x = (-31*a + 10*b - 5*c - 13*d)/19", 39, withheld: 8)])
}

test "each command refuses a bad exponent" {
  for (command, numbers, line) in [
    ("linear", "pi\nx = 1e-5\n", 2),
    ("polynomial", "a = 1.4142135623730950488e0\n\nb = 1.4142135623730950488e-1000\n", 3),
    ("identify", "x = 2.6676418906242231236893e-7\n1\npi\npi^2e-3\n", 4),
  ] {
    done = relate(command, numbers)
    expect done.exit_code == 2 and done.stdout == ""
    expect done.stderr.starts_with("relate: line {line}: expected a decimal")
  }
}

test "the help gives the constants, and the list that's really used" {
  help = relate("--help").stdout.words().list().join(" ")
  expect help.contains("pi, e, gamma, catalan, ln2 to ln999999, sqrt2 to sqrt999999, and zeta2")
  expect help.contains("may end with an exponent")
  tried = relate("identify", "0.5").stdout.lines()[1].trim_prefix("  Tried ")
  expect help.contains("that list is {tried}")
}

// Reads "3*a - b + 2 = 0" as a person would, into 3 of "a", -1 of "b" and 2 of "1".
fn printed_terms(equation: Str) -> List<(Integer, Text)> {
  words = "+ {equation.trim_suffix(" = 0")}".words().list()
  words.chunks(2).map(pair => {
    (size, factor) = match pair[1].cut('*') {
      (before, some(after)) => (before, after)
      (alone, none) => if alone[0].is_digit() { (alone, "1") } else { ("1", alone) }
    }

    magnitude = Nat.parse_decimal(size) else panic("not a coefficient")
    (Integer.from_sign_and_magnitude(pair[0] == "-", magnitude), "{factor}")
  })
}

// Returns the equations that a command prints for these numbers, which are called x1, x2 and so on.
fn printed_equations(command: Str, values: [Interval]) -> List<List<(Integer, Text)>> {
  done = relate(command, values.map(value => written(value)).join("\n"))
  equations = done.stdout.lines().filter(line => line.ends_with(" = 0"))
  expect done.exit_code == if equations.is_empty() { 1 } else { 0 }
  equations.map(line => printed_terms(line))
}

fn have_no_common_factor(terms: [(Integer, Text)]) -> Bool {
  var common = Nat.zero()
  for (coefficient, _) in terms { common = common.gcd(coefficient.magnitude) }
  common == Nat.from_u64(1)
}

type Few = Int where 2 <= it <= 6

// Moving one number by a few units or more takes it across the edge of what the digits allow.
test "a printed equation holds of every digit that was written" (seed: u64, count: Few, error: i8) {
  var values = plant(seed, count, 1, 50).values
  values[0].center = values[0].center.add_int(Int(error) / 8)
  equations = printed_equations("linear", values)
  if Int(error) / 8 == 0 { expect equations.size == 1 }
  for terms in equations {
    var sum = Integer.from_int(0), slack = Nat.zero()
    for (coefficient, name) in terms {
      position = name.trim_prefix("x").to_int() else panic("not a name")
      sum = sum.add(coefficient.mul(values[position - 1].center))
      slack = slack.add(coefficient.magnitude)
    }

    expect sum.magnitude.compare(slack) <= 0 and have_no_common_factor(terms)
  }
}

type UnitsOff = Int where -2 <= it <= 3

test "a printed polynomial has a root within the last place" (
  seed: u64,
  degree: Few,
  error: UnitsOff,
) {
  var rng = random.new(seed)
  var planted = List.filled_by(degree + 1, _ => random_integer(edit rng, 2).abs())
  planted[degree] = planted[degree].neg()

  // The true root is above this one, by no more than a unit.
  var x = positive_root(planted, 60)
  x.center = x.center.add_int(error)
  equations = printed_equations("polynomial", [x])
  if error is 0 | 1 { expect equations.size == 1 }
  for terms in equations {
    signs = [-1, 1].map(side => sign_at(terms, x.center.add_int(side), x.places))
    expect signs[0] * signs[1] <= 0 and have_no_common_factor(terms)
  }
}

// Returns the sign of a polynomial in x1, of degree 12 or less, at units / 10^places.
fn sign_at(terms: [(Integer, Text)], units: Integer, places: Size) -> Int {
  var sum = Integer.from_int(0)
  for (coefficient, power) in terms {
    exponent = power.cut('^').1?.to_int() else Int(power == "x1")
    sum = sum.add(coefficient.mul(units.pow(exponent)).mul(power_of_ten(places * (12 - exponent))))
  }

  sum.sign()
}
