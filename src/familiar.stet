// The built-in constants, to any number of places. Each is bracketed by a series and a bound on
// what the series leaves out, so nothing rests on a guess at how many terms are enough.
import big { Integer, Nat }
import ./bracket { Bracket, whole }
import ./interval { power_of_ten }

type Argument = Int where 2 <= it <= 999_999
type ZetaArgument = Int where 2 <= it <= 99

pub type Familiar = pi | e | gamma | catalan | ln(Argument) | sqrt(Argument) | zeta(ZetaArgument)

pub fn Familiar.named(name: [u8]) -> Familiar? {
  if name.strip_prefix("ln") is some(rest) { return :ln(try Argument.of(try numeral(rest))) }
  if name.strip_prefix("sqrt") is some(rest) { return :sqrt(try Argument.of(try numeral(rest))) }
  if name.strip_prefix("zeta") is some(rest) {
    return :zeta(try ZetaArgument.of(try numeral(rest)))
  }

  match try name.utf8() {
    "pi" => :pi
    "e" => :e
    "gamma" => :gamma
    "catalan" => :catalan
    else => none
  }
}

// Reads digits alone, with no leading zero.
pub fn numeral(text: [u8]) -> Int? {
  if text.starts_with("0") { none } else { Int.of(try text.parse_digits(10)) }
}

// Only the last few of the places are uncertain.
pub fn Familiar.bracket(self, places: Size) -> Bracket {
  require places >= 20

  match self {
    :pi => alternating_sum(places, k => whole(2 * k + 1)).scaled(whole(4), whole(1))
    :e => falling_sum(Bracket.exactly(1, places), k => (whole(1), whole(k)))
    :gamma => gamma(places)
    :catalan => alternating_sum(places, k => whole(2 * k + 1).pow(2))
    :ln(n) => ln(n, places)
    :sqrt(n) => {
      low = power_of_ten(2 * places).magnitude.mul(whole(n)).sqrt()
      Bracket { low, high: low.add(whole(1)), places }
    }
    :zeta(s) => {
      // With alternating signs, the sum is smaller by one part in 2^(s - 1).
      parts = Integer.from_int(1).shl(s - 1)
      alternating_sum(places, k => whole(k + 1).pow(s))
        .scaled(parts.magnitude, parts.sub_int(1).magnitude)
    }
  }
}

fn is_spent(term: Bracket) -> Bool { term.high.bit_length() <= 1 }

// Sums a series whose term k is the one before times ratio(k), as a top and a bottom. The ratios
// have to be a half or less by the end, so that the rest add up to no more than the last term.
fn falling_sum(first: Bracket, ratio: fn(Int) -> (Nat, Nat)) -> Bracket {
  var sum = first, term = first, k = 0
  while not is_spent(term) {
    k += 1
    (top, bottom) = ratio(k)
    term = term.scaled(top, bottom)
    sum = sum.plus(term)
  }

  sum.widened(1)
}

// Halves n until it's 2 or less.
fn ln(n: Int, places: Size) -> Bracket {
  var halvings = 0
  while (2 << halvings) < n { halvings += 1 }
  ln_of_ratio(2, 1, places)
    .scaled(whole(halvings), whole(1))
    .plus(ln_of_ratio(n, 1 << halvings, places))
}

// ln(a/b) is 2(z + z^3/3 + z^5/5 + …), where z is (a - b)/(a + b).
fn ln_of_ratio(a: Int, b: Int, places: Size) -> Bracket {
  require b < a <= 2 * b

  (top, bottom) = (whole(a - b), whole(a + b))
  (top_squared, bottom_squared) = (top.pow(2), bottom.pow(2))
  falling_sum(
    Bracket.exactly(2, places).scaled(top, bottom),
    k => (top_squared.mul(whole(2 * k - 1)), bottom_squared.mul(whole(2 * k + 1))),
  )
}

// Sums 1/bottom(0) - 1/bottom(1) + …, where bottom(k) is a power of k + 1 or of 2k + 1. This is
// Algorithm 1 of Cohen, Rodriguez Villegas and Zagier's "Convergence Acceleration of Alternating
// Series". With n terms it's off by at most 1/d, where d is the nth Chebyshev polynomial at 3.
fn alternating_sum(places: Size, bottom: fn(Int) -> Nat) -> Bracket {
  one = power_of_ten(places)
  var n = 1, d = Integer.from_int(3), previous = Integer.from_int(1)
  while d.compare(one) < 0 { (n, d, previous) = (n + 1, d.mul_int(6).sub(previous), d) }

  var b = Integer.from_int(-1), c = d.neg(), sum = Integer.from_int(0)
  for k in 0..n {
    c = b.sub(c)
    sum = sum.add(quotient(c, bottom(k)))
    b = quotient(b.mul_int(2 * (k + n) * (k - n)), whole((2 * k + 1) * (k + 1)))
  }

  // Each term was rounded by under a unit, and b's divisions are exact.
  Bracket { low: sum.magnitude, high: sum.magnitude, places }.widened(n + 1)
    .scaled(one.magnitude, d.magnitude)
}

fn quotient(top: Integer, bottom: Nat) -> Integer {
  (top.div_rem_truncated(bottom.to_integer()) else panic("the divisor isn't zero")).quotient
}

// This is Brent and McMillan's algorithm B1. Let B be the sum of (n^k/k!)^2, and A the same with
// each term times 1 + 1/2 + … + 1/k. Then A/B - ln(n) exceeds gamma by less than pi/e^(4n), which
// this n makes less than a unit.
fn gamma(places: Size) -> Bracket {
  n = places * 3 / 5 + 2
  var a = Bracket.exactly(0, places), b = Bracket.exactly(1, places), k = 0
  var a_sum = a, b_sum = b
  while not (is_spent(a) and is_spent(b)) {
    k += 1
    b = b.scaled(whole(n * n), whole(k * k))
    a = a.scaled(whole(n * n), whole(k)).plus(b).scaled(whole(1), whole(k))
    (a_sum, b_sum) = (a_sum.plus(a), b_sum.plus(b))
  }

  // By now k is past 2n, where each term is under half of the one before.
  a_sum.widened(1).over(b_sum.widened(1)).minus(ln(n, places)).widened(1)
}
