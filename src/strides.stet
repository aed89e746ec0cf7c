// A relation with no digit to spare can only creep: one exchange makes a little room, the next uses
// it up, and so on for a trillion rounds. A stride is one round of exchanges for that relation,
// after which its last few rounds are repeated as many times over as they can be.
part of smallest

// One that isn't at rest after this many strides is gaining next to nothing, and is left as it is.
const most_strides = 300

// How many of the last rounds a stride tries to repeat together. It isn't known how long a creep's
// cycle is, so every short length is tried. After that, doubling covers long stretches in few
// tries, and those point nearly the way that it creeps even if they aren't whole cycles. Other
// lengths would do, but could end at other relations.
const cycle_lengths = [1, 2, 3, 4, 5, 8, 16, 32, 64]

// Goes on until each relation has settled or has been left alone.
fn shorten_in_strides(edit span: Span, judge: Judge) {
  var targets = all_positions(span.rows.size)
  loop {
    for target in targets.take() {
      if stride_to_rest(edit span, target, judge) { targets.push(target) }
    }

    if not exchange_round(edit span, targets, judge) { return }
  }
}

// A row, and how many of each of the span's rows it's made of. A span can only be changed by its
// own proved steps, so the strides are worked out on these and then replayed.
type Tallied { row: Row, tally: List<Integer> }

fn Tallied.new(rows: [Row], place: Int) -> Tallied {
  Tallied {
    row: rows[place],
    tally: List.filled_by(rows.size, k => Integer.from_int(Int(k == place))),
  }
}

fn Tallied.minus(self, multiple: Integer, other: Tallied) -> Tallied {
  Tallied {
    row: minus_multiple(@row, multiple, other.row),
    tally: minus_multiple(@tally, multiple, other.tally),
  }
}

// Takes strides with one row. Returns false if they've run out before it has come to rest.
fn stride_to_rest(edit span: Span, target: Int, judge: Judge) -> Bool {
  originals = List.filled_by(span.rows.size, place => Tallied(span.rows, place))
  var current = copy originals[target], trail = List<Tallied>()
  while trail.last() != current and trail.size < most_strides {
    trail.push(current)
    for source, other in originals {
      if source != target { current.move_along(other, target, judge) }
    }

    for length in cycle_lengths {
      if length > trail.size or trail.last() == current { break }
      stretch = current.minus(Integer.from_int(1), trail[trail.size - length])
      current.move_along(stretch, target, judge)
    }
  }

  for source, multiple in current.tally {
    if source != target { span.subtract(target, multiple.neg(), source) }
  }

  trail.last() == current
}

// Takes away a multiple of another row, if the judge accepts a smaller row for this place.
fn Tallied.move_along(edit self, other: Tallied, place: Int, judge: Judge) {
  // Most moves are refused, and one step is the quickest way to tell.
  step = Integer.from_int(dot(@row, other.row).sign())
  if not judge.accepts(place, minus_multiple(@row, step, other.row)) { return }
  multiple = judge.best_multiple(place, @row, other.row, dot(other.row, other.row)) else return
  self = @minus(multiple, other)
}
