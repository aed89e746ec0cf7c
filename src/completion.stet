// Half the sum of two relations can be a whole-number relation too, which no whole multiples of
// them make up. This module finds the rows that do make up every such relation.
//
// If the rows' columns are brought to Hermite's triangular form H, then the rows are H times the
// rows that are wanted. So each of those can be worked out from the ones before it.
import big { Integer }
import ./lattice { nearest_quotient }
import ./span { Span, minus_multiple }

// A row, less these multiples of the completed rows before it, has this common factor.
pub data Completion { multiples: List<Integer>, divisor: Integer }

// Returns the completion of each row, or none if it needs none. The rows have to be independent.
pub fn plan(rows: [List<Integer>]) -> List<Completion?> {
  columns = triangular_columns(rows)
  List.filled_by(rows.size, k => {
    divisor = columns[k][k]
    if divisor.to_int() == 1 { return none }
    Completion { multiples: columns[..k].map(column => column[k]), divisor }
  })
}

// The plan was for the rows at these positions, and those before this one have to be completed.
pub fn Completion.apply(self, edit span: Span, positions: [Int]) {
  target = positions[@multiples.size]
  for j, multiple in @multiples {
    if not multiple.is_zero() { span.subtract(target, multiple, positions[j]) }
  }

  span.divide(target, @divisor)
}

// Returns columns with the same whole combinations as the rows' own. The kth starts with k zeros,
// and then a positive entry.
fn triangular_columns(rows: [List<Integer>]) -> List<List<Integer>> {
  first = rows.first() else return []
  var columns = List.filled(rows.size, List.filled(rows.size, Integer.from_int(0)))
  for i in 0..first.size {
    // This is Euclid's algorithm, on one entry after another.
    var rest = rows.map(row => row[i])
    for k, edit column in columns {
      while not rest[k].is_zero() {
        if column[k].is_zero() or rest[k].magnitude.compare(column[k].magnitude) < 0 {
          swap(edit column, edit rest)
        }

        reduce(edit rest, column, k)
      }
    }

    // Otherwise the entries' digits would double with each column.
    for j in reverse 0..columns.size {
      for k in j + 1..columns.size {
        if not columns[k][k].is_zero() {
          columns.edit_two(j, k, (column, other) => reduce(edit column, other, k))
        }
      }
    }
  }

  List.filled_by(columns.size, k => columns[k].map(each => each.mul_int(columns[k][k].sign())))
}

// Takes away the multiple of the other column that leaves entry k smallest.
fn reduce(edit column: List<Integer>, other: [Integer], k: Int) {
  if column[k].is_zero() { return }
  multiple = nearest_quotient(column[k], other[k])
  if not multiple.is_zero() { column = minus_multiple(column, multiple, other) }
}
