// What `linear` finds, and what it reports when it finds nothing.
import server/scenarios
import ./main { exactly, finds, finds_none, no_relation, refuted, relate, relate_file, supported }

with scenarios

const trilogarithm: [u8] = embed "../examples/trilogarithm.txt"

test "a constant known to 200 places is identified" {
  expect relate_file("linear", trilogarithm) == finds([
    supported("24*x - 21*zeta3 + 2*pi^2*ln2 - 4*ln2^3 = 0", 199, withheld: 40),
    no_relation("x, zeta3, pi^3, pi*ln2^2, ln2^3", reach: 31),
  ])
}

test "a wrong last digit keeps the relation from being shown" {
  expect relate("linear", "x = 0.142857142857142857142\n1")
    == finds([supported("7*x - 1 = 0", 20, withheld: 4)])
  expect relate("linear -", "x = 0.142857142857142857144\n1") == finds_none([refuted("x, 1", 16)])
}

test "too few digits find nothing, and prove nothing" {
  expect relate("linear", "3.14\n2.72\n1") == finds_none([no_relation("x1, x2, 1", reach: 0)])
}

test "a near miss at the very edge of the digits is reported" {
  numbers = """
    x = 0.634082311972999202722229803817620258263878807786281934466306
    pi = 3.141592653589793238462643383279502884197169399375105820974945
    e = 2.718281828459045235360287471352662497757247093699959574966968
    ln2 = 0.693147180559945309417232121458176568075500134360255254120680
    zeta3 = 1.202056903159594285399738161511449990764986292340498881792272
    """
  expect relate("linear", numbers)
    == finds_none([refuted("x, pi, e, ln2, zeta3", 47), no_relation("x, e, ln2, zeta3", reach: 11)])
}

test "withholding less doesn't lose the relations" {
  numbers = """
    a = 808865075.4951411705179637765271286868712
    b = -1617730150.990282341035927553054257373742
    c = 1.913729217228203141839551200303512916300
    d = 1617730150.033425453568984605772749717222
    e = -0.9568723297612601945580435437825405178703
    """
  for withheld in 1..=6 {
    shown = relate("linear -w {withheld}", numbers).stdout.lines()
    expect shown.filter(line => line.ends_with(" = 0")) == ["b + c + d + e = 0", "2*a + b = 0"]
  }

  unknown = "x = 5662055503.58757013883637458088187875320"
  expect relate("identify --withhold 2", "{unknown}\n{numbers}")
    == finds([supported("x = -9*a - 9*c + 8*d", 38, withheld: 2)])
}

test "among large numbers, an unrelated short one doesn't hide a relation" {
  numbers = """
    x = 6.648874027026524883237947640336382576641e30
    a = 3.141592653589793238462643383279502884197e30
    b = 2.718281828459045235360287471352662497757e30
    c = 6.0221407e30
    """
  list = """
    x = -1.637936464255311503633719082978224237248e31
    a = 5.508911619456655476452673129445191166672e30
    b = 2.455804362282155653254866987233672236801e30
    c = 7.745789418943827552213304014612500746449e30
    d = 9.712366502573483437835069888641222888165e30
    s = 1.6972599e30
    """
  expect relate("linear", numbers).stdout
    .starts_with("17*x - 23*a - 15*b = 0\n  Candidate supported by 39 digits")
  expect relate("identify", list)
    == finds([supported("x = (-31*a + 10*b - 5*c - 13*d)/19", 39, withheld: 8)])
}

test "a short decimal doesn't hide a relation among large whole numbers" {
  numbers = """
    a = 314159265358979323846264338327
    b = 271828182845904523536028747135
    c = 1383630308975141696315764126884
    s = 6.0221e29
    """
  expect relate("linear", numbers)
    == finds([exactly("7*a - 3*b - c = 0"), no_relation("a, b, s", reach: 1)])
}

test "a wrong digit leaves the relation that doesn't need its number, and one near miss" {
  numbers = """
    a = 4.579827970886095075273017574661920553870746871408360671332491
    b = 32.058795796202665526911123022633443877095228099858524699327434
    c = 0.915965594177219015054603514932384110774149374281672134666498
    """
  expect relate("linear", numbers)
    == finds([supported("7*a - b = 0", 60, withheld: 12), refuted("a, c", 47)])
}

test "two nearly equal numbers don't hide a relation between shorter ones" {
  numbers = """
    1
    z = 1.0000000000000000000000000000000000000001414213562373095048801688724210
    a = 3.141592653589793238462643383280
    b = 9.424777960769379715387930149839
    """
  done = relate("linear", numbers)
  expect done.exit_code == 0 and done.stdout.count(" = 0") == 1
  expect done.stdout.starts_with("3*a - b = 0\n  Candidate supported by 30 digits, 6 of them")
}

test "two nearly equal numbers don't hide a relation between a short number and long ones" {
  numbers = """
    pi = 3.14159265358979323846264338327950288419716939937510582097494459230781640628620899862803482534211706798214808651328230664709384460955058223172535940812848111745028410270193852110555964462294895493038196
    m = 3.14159265358979323846264338327950288419717081358866819406999339399654061598428756829991020229019024466188607724576076875413269499708490987329809442197471202974730902753799437184277228874444605486621338
    pi2 = 9.86960440108935861883449099987615113531369940724079062641334937622004482241920524300177340371855223182402591377402314407777234812203004672761061767798519766099039985620657563057150604123284032878086935
    ln2 = 0.69314718055994530941723212145817656807550013436025525412068000949339362196969471560586332699641868754200148102057068573368552023575813055703267075163507596193072757082837143519030703862389167347112335
    x = 2.338081247408171745889647288104
    """
  done = relate("linear", numbers)
  expect done.exit_code == 0 and done.stdout.count(" = 0") == 1
  expect done.stdout.starts_with("pi2 + 6*ln2 - 6*x = 0\n")
}

test "two nearly equal products don't hide a short number's relation with others" {
  expect relate("linear", "pi\nm = pi*zeta99\ne\nln2\nx = 2.913126292791869670293604") == finds([
    supported("5*e - 7*ln2 - 3*x = 0", 24, withheld: 5),
    no_relation("pi, m, e, ln2", reach: 39),
  ])
}

// README.md gives this as a limit.
test "a relation that needs both of two close numbers needs digits well past their gap" {
  others = "e\npi\npi*zeta60"
  no_more = no_relation("e, pi, pi*zeta60", reach: 53)
  expect relate("linear", "x = 2.71828182845904523808518\n{others}")
    == finds_none([no_relation("x, e, pi, pi*zeta60", reach: 0), no_more])
  expect relate("linear", "x = 2.7182818284590452380851847\n{others}")
    == finds([supported("x - e + pi - pi*zeta60 = 0", 25, withheld: 5), no_more])
}

test "a short number beside two that nearly cancel gets nothing by chance" {
  pair = """
    a = 734926383541314085951.964638911975976411890823206973663685490
    b = 734926383541314085955.262345948868450375137397067557330050283
    """
  numbers =
    each("x = 0.0000029775625\n{pair}", "x = 7.154e-7\n1\nzeta20", "x = 7.74240e-10\n1\nzeta30")
  done = relate("linear", numbers)
  expect done.exit_code == 1 and not done.stdout.contains("refute")
}

test "a short number beside two that nearly cancel is set aside, and they're searched again" {
  expect relate("linear", "x = 7.154e-7\n1\nzeta20")
    == finds_none([no_relation("x, 1, zeta20", reach: 0), no_relation("1, zeta20", reach: 79)])
}

test "with enough digits, a number beside two that nearly cancel gets its relation" {
  expect relate("linear", "x = 0.0000007154715254045971\n1\nzeta20") == finds([
    supported("4*x + 3 - 3*zeta20 = 0", 21, withheld: 3),
    no_relation("1, zeta20", reach: 79),
  ])
}
