// Compares the lengths of numbers, and chooses which one to set aside.
import big { Integer }
import ./group { Group }
import ./interval
import ./positions { positions_where }
import ./row { involved_in }
import ./subject { Subject }

// Returns the shortest of the decimals at these positions, if it's much shorter than another number
// of the group.
pub fn much_shorter(involved: [Int], group: Group) -> Int? {
  input = group.input
  shortest = try involved.filter(i => not input[i].seen.is_exact()).min_by(i => input[i].digits)
  if group.positions.any(i => is_much_shorter(input[shortest], input[i])) { shortest } else { none }
}

// Says whether another decimal has over twice as many digits. It's no more precise for being the
// larger, so only those count that are after its point, or below this number's first digit.
pub fn is_much_shorter(subject: Subject, other: Subject) -> Bool {
  if other.seen.is_exact() or other.digits <= 2 * subject.digits { return false }
  above = exponent_of(other) + 1 - max(exponent_of(subject), 0)
  other.digits - above > 2 * subject.digits
}

// Returns the power of ten of a number's first digit.
fn exponent_of(subject: Subject) -> Int {
  subject.seen.significant_digits() - 1 - subject.seen.places
}

// Setting aside the number with the smallest coefficient keeps the other relations small. Whole
// numbers are kept if possible, as they cost no precision.
pub fn simplest(involved: [Int], row: [Integer], input: [Subject]) -> Int {
  involved.min_by(i => (input[i].seen.is_exact(), interval.log2(row[i].magnitude)))
    else panic("a candidate has a term")
}

// If a long number were set aside, the relation could be shown again with the other of its pair.
pub fn least_precise(involved: [Int], group: Group) -> List<Int> {
  if much_shorter(involved, group) is some(short) { return [short] }
  radii = group.among(involved).seen.values.map(value => value.radius_log2())
  positions_where(radii, radius => radii.all(other => other <= radius)).map(k => involved[k])
}

// If one short number has stopped a search at this row, the long ones can go further without it.
// It needn't be in the row. A row can fit every digit and yet not convince, because a short number
// that it leaves out is tiny too, so that the search had little room to drop.
pub fn spoiler(row: [Integer], is_confirmed: Bool, group: Group) -> Int? {
  much_shorter(involved_in(row), group)
    else if is_confirmed { much_shorter(group.positions, group) } else { none }
}
