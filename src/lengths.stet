// Compares the lengths of numbers, and chooses which one to set aside.
part of linear

// Returns the shortest of the involved decimals, if it's much shorter than another number.
fn much_shorter(subjects: [Subject], involved: [Int]) -> Int? {
  shortest =
    try involved.filter(i => not subjects[i].seen.is_exact()).min_by(i => subjects[i].digits)
  if subjects.any(other => is_much_shorter(subjects[shortest], other)) { shortest } else { none }
}

// Says whether another decimal has over twice as many digits. It's no more precise for being the
// larger, so only those count that are after its point, or below this number's first digit.
fn is_much_shorter(subject: Subject, other: Subject) -> Bool {
  if other.seen.is_exact() or other.digits <= 2 * subject.digits { return false }
  above = exponent_of(other) + 1 - max(exponent_of(subject), 0)
  other.digits - above > 2 * subject.digits
}

// Returns the power of ten of a number's first digit.
fn exponent_of(subject: Subject) -> Int {
  subject.seen.significant_digits() - 1 - subject.seen.places
}

// Setting aside the number with the smallest coefficient keeps the other relations small. Whole
// numbers are kept if possible, as they cost no precision.
fn simplest(subjects: [Subject], involved: [Int], coefficients: [Integer]) -> Int {
  involved.min_by(i => (subjects[i].seen.is_exact(), interval.log2(coefficients[i].magnitude)))
    else panic("a candidate has a term")
}

// If a long number were set aside, the relation could be shown again with the other of its pair.
fn least_precise(subjects: [Subject], involved: [Int]) -> List<Int> {
  if much_shorter(subjects, involved) is some(short) { return [short] }
  radii = Searched.of(subjects).values.map(value => value.radius_log2())
  involved.filter(i => involved.all(k => radii[k] <= radii[i]))
}
