// Setting numbers aside makes the later relations larger than they need be. So once they've all
// been found, they're exchanged for smaller ones that say the same.
part strides

import big { Integer }
import ./completion
import ./group { Group }
import ./interval
import ./lattice { dot, nearest_quotient }
import ./outcome { Outcome, as_consequence, relation_rows }
import ./positions { all_positions }
import ./row { Row, with_first_positive }
import ./span { Span, minus_multiple, say_the_same }

// Returns the smallest relations in order, and then the other outcomes as they were.
pub fn smallest_first(outcomes: [Outcome], numbers: Group) -> List<Outcome> {
  var judge = Judge { numbers }
  found = relation_rows(outcomes)
    .map(row => numbers.coefficients_in(row))
    .map(row => (judge.digits_of(row), row))
    .sorted_by(((digits, _)) => -digits)
  judge.digits_found = found.map(((digits, _)) => digits)

  var rows = made_smaller(found.map(((_, row)) => row), judge).map(row => with_first_positive(row))
  rows.sort_with((a, b) => comes_before(a, b))
  rows.map(row => Outcome.relation(as_consequence(row, numbers) else panic("each has been judged")))
    + outcomes.filter(each => each is not :relation(_))
}

fn comes_before(a: [Integer], b: [Integer]) -> Bool {
  by_size = dot(a, a).compare(dot(b, b))
  if by_size != 0 { return by_size < 0 }
  for i, each in a {
    if each != b[i] { return each.compare(b[i]) > 0 }
  }

  false
}

// Decides whether one relation may be given up for another.
type Judge {
  numbers: read Group,
  // The supporting digits of the relation that was found in each place, with the most first.
  // Exchanges are measured against these, or several could halve the digits again and again.
  digits_found: List<F64> = [],
}

// An exact relation has unlimited digits, and one that can't be shown has none.
fn Judge.digits_of(self, row: [Integer]) -> F64 {
  match as_consequence(row, @numbers)?.support {
    some(:exact) => F64.infinity()
    some(:digits(total, _)) => F64(total)
    none => 0.0
  }
}

fn Judge.accepts(self, place: Int, row: [Integer]) -> Bool {
  2.0 * @digits_of(row) >= @digits_found[place]
}

fn made_smaller(found: [Row], judge: Judge) -> List<Row> {
  claim say_the_same(result, found, judge.numbers.size())

  var span = Span(copy found, judge.numbers.size())
  var positions = all_positions(found.size)
  while not complete(edit span, edit positions, judge) {}
  shorten_together(edit span, judge)
  if not shorten_in_pairs(edit span, judge) { shorten_in_strides(edit span, judge) }
  span.rows
}

// Exchanges these relations until whole multiples of them make up all that follow from them. Each
// is combined only with those before it, which have at least its digits. Returns false if it has
// had to leave its plan, and needs another.
fn complete(edit span: Span, edit positions: List<Int>, judge: Judge) -> Bool {
  claim span.has_origin_of(old span)

  for at, planned in completion.plan(positions.map(k => span.rows[k])) {
    step = planned else continue
    target = positions[at]
    var trial = copy span
    step.apply(edit trial, positions)
    if judge.accepts(target, trial.rows[target]) {
      span = trial
      continue
    }

    // With an earlier relation added or subtracted, it completes them just as well.
    var options =
      positions[..at].flat_map(source => [1, -1].map(sign => (Integer.from_int(sign), source)))
    options.sort_by(((sign, source)) => {
      row = minus_multiple(trial.rows[target], sign, trial.rows[source])
      interval.log2(dot(row, row).magnitude)
    })

    for (sign, source) in options {
      if try_subtract(edit trial, target, sign, source, judge) {
        span = trial
        return false
      }
    }

    _ = positions.remove(at)
    return false
  }

  true
}

fn try_subtract(
  edit span: Span,
  target: Int,
  multiple: Integer,
  source: Int,
  judge: Judge,
) -> Bool {
  is_accepted =
    judge.accepts(target, minus_multiple(span.rows[target], multiple, span.rows[source]))
  if is_accepted { span.subtract(target, multiple, source) }
  is_accepted
}

// LLL mixes relations freely, so it's only given those with nearly the same digits at a time.
const alike_digits = 0.9

fn shorten_together(edit span: Span, judge: Judge) {
  claim span.has_origin_of(old span)

  var first = 0
  while first < span.rows.size {
    end = judge.digits_found.count(digits => digits >= alike_digits * judge.digits_found[first])
    var trial = copy span
    lattice.shorten(edit trial, first, end)
    if total_size(trial.rows).compare(total_size(span.rows)) < 0 {
      put_best_supported_first(edit trial, first, end, judge)
      if every k in first..end { judge.accepts(k, trial.rows[k]) } { span = trial }
    }

    first = end
  }
}

pub fn total_size(rows: [Row]) -> Integer {
  var total = Integer.from_int(0)
  for row in rows { total = total.add(dot(row, row)) }
  total
}

fn put_best_supported_first(edit span: Span, first: Size, end: Size, judge: Judge) {
  var digits = span.rows[first..end].map(row => judge.digits_of(row))
  for k in 0..digits.size {
    best = k + (digits[k..].find_max_by(each => each) else panic("k is in the list"))
    digits.swap(k, best)
    span.swap(first + k, first + best)
  }
}

// Relations that still change after this many rounds may be creeping.
const patient_rounds = 20

// Returns whether the relations have settled, so that none can be exchanged for its sum with
// another, or its difference.
fn shorten_in_pairs(edit span: Span, judge: Judge) -> Bool {
  targets = all_positions(span.rows.size)
  for _ in 0..patient_rounds {
    if not exchange_round(edit span, targets, judge) { return true }
  }

  false
}

// Tries to shorten each of the target rows by each other row. Returns whether any has changed.
fn exchange_round(edit span: Span, targets: [Int], judge: Judge) -> Bool {
  var has_changed = false
  for source in 0..span.rows.size {
    size = dot(span.rows[source], span.rows[source])
    for target in targets {
      if target == source { continue }
      multiple =
        judge.best_multiple(target, span.rows[target], span.rows[source], size) else continue
      span.subtract(target, multiple, source)
      has_changed = true
    }
  }

  has_changed
}

// Returns the multiple of another row, which has this size, to take from the one in this place. If
// the best is refused, a smaller one may do.
fn Judge.best_multiple(
  self,
  place: Int,
  row: [Integer],
  other: [Integer],
  size: Integer,
) -> Integer? {
  best = nearest_quotient(dot(other, row), size)
  for halvings in 0..best.magnitude.bit_length() {
    multiple = Integer.from_sign_and_magnitude(best.negative, best.magnitude.shr(halvings))
    if @accepts(place, minus_multiple(row, multiple, other)) { return multiple }
  }

  none
}
