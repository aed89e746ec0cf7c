// Which of the equivalent relations `linear` shows, and in what order.
import big { Integer }
import server/scenarios
import ./main { exactly, finds, no_relation, refuted, relate, supported }
import ./main_printed { printed_terms }
import ./samples

with scenarios

test "a later relation is reduced by an earlier one" {
  numbers = """
    h1 = 1024.348974526580572231592798021748291490146647119740405661686974
    h2 = 32.144760409444467716272330080168059209769508504559297171199973
    h3 = 4.283358575642394689121764543629603222477625026157103816712162
    h4 = 1.036927755143369926331365486457034168057080919501912811974193
    """
  expect relate("linear", numbers) == finds([
    supported("h2 - 31*h4 = 0", 60, withheld: 12),
    supported("h1 - 32*h2 + h3 = 0", 61, withheld: 12),
    no_relation("h3, h4", reach: 23),
  ])
}

test "a formula for pi gets its smallest coefficients" {
  numbers = """
    pi = 3.1415926535897932384626433832795028841972
    a2 = 0.4636476090008061162142562314612144020285
    a3 = 0.3217505543966421934014046143586613190208
    a7 = 0.1418970546041639228128516171025530830078
    """
  expect relate("linear", numbers) == finds([
    supported("a2 - a3 - a7 = 0", 39, withheld: 8),
    supported("pi - 4*a2 - 4*a3 = 0", 39, withheld: 8),
    no_relation("a3, a7", reach: 15),
  ])
}

test "whole numbers get their smallest relations" {
  numbers = """
    a = 6
    b = 10
    c = 15
    """
  expect relate("linear", numbers) == finds([exactly("3*b - 2*c = 0"), exactly("5*a - 2*c = 0")])
}

test "a relation that's a fraction of two others is shown in place of one" {
  numbers = """
    a = 75.3982236861550377231034411987080692207321
    b = 56.5486677646162782923275808990310519155490
    c = 40.8407044966673121000143639826335374945632
    """
  expect relate("linear", numbers) == finds([
    supported("3*a - 4*b = 0", 41, withheld: 8),
    supported("a + 3*b - 6*c = 0", 41, withheld: 8),
  ])
}

test "relations of equal size are in the order of their numbers" {
  numbers = """
    p1 = 1.6180339887498948482045868343656381177203
    p2 = 2.6180339887498948482045868343656381177203
    p3 = 4.2360679774997896964091736687312762354406
    p4 = 6.8541019662496845446137605030969143531609
    p5 = 11.0901699437494742410229341718281905886015
    """
  expect relate("linear", numbers) == finds([
    supported("p1 + p2 - p3 = 0", 40, withheld: 8),
    supported("p2 + p3 - p4 = 0", 40, withheld: 8),
    supported("p3 + p4 - p5 = 0", 40, withheld: 8),
    no_relation("p4, p5", reach: 16),
  ])
}

test "relations come before a near miss that was found first" {
  numbers = """
    a = 3.14159265358979323846264338327950288419716939937511
    b = 3.14159265358979323846264338327950288419716939937881
    c = 2.71828182845904523536028747135266249775724709369996
    d = 73.46707644483906041514290463115304047992559712702593
    """
  expect relate("linear", numbers) == finds([
    supported("1000*c - 37*d = 0", 50, withheld: 10),
    refuted("a, b", 40),
    no_relation("b, c", reach: 20),
  ])
}

test "a relation keeps its digits, though a short number would make it smaller" {
  numbers = """
    a = 3.1415926535897932384626433832795028841971693993751058209749445923078164062862089986280348253421170680
    b = 314.1592653589793238462643383279502884197169399375105820974944592307816406286208998628034825342117067982
    c = 31.415926535897932384626433832795
    """
  expect relate("linear", numbers) == finds([
    supported("10*a - c = 0", 31, withheld: 6),
    supported("100*a - b = 0", 100, withheld: 20),
  ])
}

const multiples_of_pi = """
  a = 3.14159265358979323846264338327950288419716939937510582097494e+12
  b = 9.42477796076937971538793014984
  c = 4.1887902047863909846
  d = 1.57079632679489661923132169163975144209858469968755291048747
  """

test "a large number beside related ones of different lengths gets an answer" {
  rows = relate("linear", multiples_of_pi).stdout
    .lines()
    .filter(line => line.ends_with(" = 0"))
    .map(line => ["a", "b", "c", "d"].map(name => {
      printed_terms(line).first_where(term => term.1 == name)?.0 else Integer.from_int(0)
    }))

  wanted = [[0, 1, 0, -6], [0, 0, 3, -8], [1, 0, 0, -2_000_000_000_000]]
  expect rows.size == 3 and samples.rank(rows) == 3
  expect samples.rank(rows + wanted.map(row => samples.integers(row))) == 3

  unknown = "x = 1047197551196.93107948754779442650096139905646645836860699165"
  expect relate("identify", "{unknown}\n{multiples_of_pi}")
    == finds([supported("x = (1 + a)/3", 58, withheld: 9)])

  fractions = "3.141592920353982300884955752212389380531\n1.25000000000\n825.0000000000000"
  expect relate("linear", "{fractions}\n1000000000000000000").stdout.count(" = 0") == 3
}
