// The numbers that one search is among, which are some or all of those in the input.
//
// A position is always a number's place in the input, and a row has a coefficient for each number
// of the input. Only a search and the evidence for what it finds work with just the group's
// numbers.
import big { Integer }
import ./interval { Interval, at_common_scale }
import ./positions { all_positions }
import ./row { Row, involved_in }
import ./subject { Searched, Subject }

pub type Group {
  pub readonly input: [Subject],
  pub readonly positions: List<Int>,
  // The numbers at those positions, as they're searched and with all their digits.
  pub readonly seen: Searched,
  pub readonly supplied: List<Interval>,
}

pub fn Group.new(input: [Subject], positions: [Int]) -> Group {
  seen = Searched.of(input, positions)
  supplied = at_common_scale(positions.map(i => input[i].constant.value))
  Group { input, positions: copy positions, seen, supplied }
}

pub fn Group.of_all(input: [Subject]) -> Group { Group(input, all_positions(input.size)) }

// Returns another group from the same input.
pub fn Group.among(self, positions: [Int]) -> Group { Group(@input, positions) }

pub fn Group.size(self) -> Size { @positions.size }

// Turns coefficients for the group's numbers into a row.
pub fn Group.row_for(self, coefficients: [Integer]) -> Row {
  var row = List.filled(@input.size, Integer.from_int(0))
  for k, position in @positions { row[position] = coefficients[k] }
  row
}

// Returns a row's coefficients for the group's numbers.
pub fn Group.coefficients_in(self, row: [Integer]) -> List<Integer> { @positions.map(i => row[i]) }

pub fn Group.has_all_of(self, row: [Integer]) -> Bool {
  involved_in(row).all(i => @positions.has(i))
}
