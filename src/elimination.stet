// Each relation that's shown is solved for one of its numbers, which the later searches leave out.
// This module keeps those relations, and works out what another would be without those numbers.
import big { Integer, Nat }
import ./interval { log2 }

// The relation has a coefficient for the number that it was solved for, and later ones have none.
type Solved { coefficients: List<Integer>, position: Int }

pub type Elimination {
  solved: List<Solved> = [],
  // The most that each coefficient can come to, as a multiple of the largest beforehand.
  limits: List<Nat>,
}

pub fn Elimination.new(count: Size) -> Elimination {
  Elimination { limits: List.filled(count, Nat.from_u64(1)) }
}

pub fn Elimination.add(edit self, coefficients: [Integer], position: Int) {
  require not coefficients[position].is_zero()
  require @solved.all(earlier => coefficients[earlier.position].is_zero())

  lost = replace(edit @limits[position], Nat.zero())
  for i, edit limit in @limits {
    if i == position or limit.is_zero() { continue }
    limit = limit.mul(coefficients[position].magnitude).add(lost.mul(coefficients[i].magnitude))
  }

  @solved.push(Solved { coefficients: copy coefficients, position })
}

pub fn Elimination.positions(self) -> List<Int> { @solved.map(solved => solved.position) }

// Returns the same relation without the numbers that were solved for. It's all zeros if it follows
// from the relations that were added.
pub fn Elimination.apply(self, coefficients: [Integer]) -> List<Integer> {
  var rest = copy coefficients
  for solved in @solved {
    (own, other) = (solved.coefficients[solved.position], rest[solved.position])
    if other.is_zero() { continue }
    rest = List.filled_by(rest.size, i => rest[i].mul(own).sub(solved.coefficients[i].mul(other)))
  }

  var common = Nat.zero()
  for each in rest { common = common.gcd(each.magnitude) }
  divisor = common.to_integer()
  rest.map(each => each.div_rem_floor(divisor)?.quotient else each)
}

// Returns the most bits that `apply` can add to a relation's largest coefficient.
pub fn Elimination.growth(self) -> F64 {
  @limits.map(limit => log2(limit)).max() else panic("there are at least two numbers")
}
