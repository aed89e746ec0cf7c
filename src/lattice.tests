import random
import ./samples { integers, random_integer, rank, volume }

type Few = Int where 1 <= it <= 7

// Adds large multiples of the rows to each other.
fn tangle(edit span: Span, edit rng: random.Rng, digits: Int) {
  count = span.rows.size
  for step in 0..3 * count {
    (target, source) = (step % count, rng.below(count))
    if target != source {
      span.subtract(target, random_integer(edit rng, digits), source)
    }
  }
}

fn longest(rows: [List<Integer>]) -> Integer {
  rows.map(row => dot(row, row)).max_by(size => size.to_float() else F64.infinity())
    else panic("no rows")
}

test "short rows are recovered, however they were tangled" (seed: u64, count: Few, digits: Few) {
  var rng = random.new(seed)
  short = List.filled_by(count, _ => List.filled_by(count + 6, _ => random_integer(edit rng, 2)))
  var span = Span(short, count + 6)
  tangle(edit span, edit rng, digits * digits)
  shorten(edit span, 0, count)
  expect rank(span.rows + short) == count and volume(span.rows) == volume(short)
  expect longest(span.rows).compare(longest(short).mul_int(2)) <= 0
}

test "rows outside the range stay, and the earlier ones are subtracted" {
  rows = [integers([9, 1, 0, 0]), integers([91, 10, 1, 0]), integers([900, 100, 0, 1])]
  var span = Span(rows, 4)
  shorten(edit span, 1, 2)
  expect span.rows == [rows[0], integers([1, 0, 1, 0]), rows[2]]
}
