// Each relation that's shown is solved for one of its numbers, which the later searches leave out.
// This module keeps those relations, and works out what another would be without those numbers.
import big { Integer, Nat }
import ./interval { log2 }
import ./row { cancel_number, in_lowest_terms }

// The relation has a coefficient for the number that it was solved for, and later ones have none.
type Solved { coefficients: List<Integer>, position: Int }

pub type Elimination {
  solved: List<Solved> = [],
  // The most that each coefficient can come to, as a multiple of the largest beforehand.
  limits: List<Nat>,
}

pub fn Elimination.new(count: Size) -> Elimination {
  Elimination { limits: List.filled(count, Nat.from_u64(1)) }
}

pub fn Elimination.add(edit self, coefficients: [Integer], position: Int) {
  require not coefficients[position].is_zero()
  require @solved.all(earlier => coefficients[earlier.position].is_zero())

  lost = replace(edit @limits[position], Nat.zero())
  for i, edit limit in @limits {
    if i == position or limit.is_zero() { continue }
    limit = limit.mul(coefficients[position].magnitude).add(lost.mul(coefficients[i].magnitude))
  }

  @solved.push(Solved { coefficients: copy coefficients, position })
}

pub fn Elimination.positions(self) -> List<Int> { @solved.map(solved => solved.position) }

// Returns the same relation without the numbers that were solved for. It's all zeros if it follows
// from the relations that were added.
pub fn Elimination.apply(self, coefficients: [Integer]) -> List<Integer> {
  var rest = copy coefficients
  for solved in @solved {
    cancel_number(edit rest, solved.position, solved.coefficients)
  }

  in_lowest_terms(rest)
}

// Returns the most bits that `apply` can add to a relation's largest coefficient.
pub fn Elimination.growth(self) -> F64 {
  @limits.map(limit => log2(limit)).max() else panic("there are at least two numbers")
}
