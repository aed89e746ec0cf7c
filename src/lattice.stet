// Makes rows short, with the LLL algorithm of Lenstra, Lenstra and Lovász. Subtracting one row from
// another can leave several long ones that only cancel all together, and LLL doesn't.
//
// This is the version in whole numbers (Cohen's algorithm 2.6.7), so rows can be of any size.
import big { Integer }
import ./span { Span, exact_quotient }

pub fn dot(a: [Integer], b: [Integer]) -> Integer {
  var sum = Integer.from_int(0)
  for i, each in a {
    if not each.is_zero() and not b[i].is_zero() { sum = sum.add(each.mul(b[i])) }
  }

  sum
}

pub fn nearest_quotient(number: Integer, divisor: Integer) -> Integer {
  if number.magnitude.bit_length() < divisor.magnitude.bit_length() - 1 {
    return Integer.from_int(0)
  }

  number.div_rounded(divisor, :half_even) else panic("the divisor isn't zero")
}

// The Gram-Schmidt process, for the rows that have been reached.
type Orthogonal {
  // The square of the volume that the first k rows span.
  volumes: List<Integer> = [Integer.from_int(1)],
  // The share of row k that's along the orthogonal part of an earlier row j, times volumes[j + 1].
  shares: List<List<Integer>> = [],
}

// Shortens the rows from `first` up to `end`, which have to be independent. The earlier rows are
// subtracted from them, and stay as they are.
pub fn shorten(edit span: Span, first: Size, end: Size) {
  var orthogonal = Orthogonal {}, k = first
  while k < end {
    while orthogonal.shares.size <= k { orthogonal.add_row(span.rows) }
    if k > first {
      orthogonal.reduce(edit span, k, k - 1)
      if orthogonal.gains_by_swap(k) {
        orthogonal.swap(edit span, k)
        k -= 1
        continue
      }
    }

    for j in reverse 0..k { orthogonal.reduce(edit span, k, j) }
    k += 1
  }
}

fn Orthogonal.add_row(edit self, rows: [List<Integer>]) {
  k = @shares.size
  var own = List<Integer>()
  for j in 0..=k {
    var share = dot(rows[k], rows[j])
    for i in 0..j {
      other = if j == k { own[i] } else { @shares[j][i] }
      if share.is_zero() and (own[i].is_zero() or other.is_zero()) { continue }
      share = exact_quotient(share.mul(@volumes[i + 1]).sub(own[i].mul(other)), @volumes[i])
    }

    if j == k { @volumes.push(share) } else { own.push(share) }
  }

  @shares.push(own)
}

// Takes from row k the multiple of row j that leaves it the least share.
fn Orthogonal.reduce(edit self, edit span: Span, k: Int, j: Int) {
  multiple = nearest_quotient(@shares[k][j], @volumes[j + 1])
  if multiple.is_zero() { return }
  span.subtract(k, multiple, j)
  @shares[k][j] = @shares[k][j].sub(multiple.mul(@volumes[j + 1]))
  for i in 0..j {
    @shares[k][i] = @shares[k][i].sub(multiple.mul(@shares[j][i]))
  }
}

// What volumes[k] would be if rows k - 1 and k were swapped, times what it is.
fn Orthogonal.swapped_volume(self, k: Int) -> Integer {
  share = @shares[k][k - 1]
  @volumes[k - 1].mul(@volumes[k + 1]).add(share.mul(share))
}

fn Orthogonal.gains_by_swap(self, k: Int) -> Bool {
  @swapped_volume(k).mul_int(100).compare(@volumes[k].mul(@volumes[k]).mul_int(99)) < 0
}

// Swaps rows k - 1 and k.
fn Orthogonal.swap(edit self, edit span: Span, k: Int) {
  span.swap(k - 1, k)
  volume = exact_quotient(@swapped_volume(k), @volumes[k])
  share = @shares[k].pop() else panic("row k isn't the first")
  @shares.swap(k - 1, k)
  for edit row in @shares[k + 1..] {
    later = exact_quotient(@volumes[k + 1].mul(row[k - 1]).sub(share.mul(row[k])), @volumes[k])
    row[k - 1] = exact_quotient(volume.mul(row[k]).add(share.mul(later)), @volumes[k + 1])
    row[k] = later
  }

  @shares[k].push(share)
  @volumes[k] = volume
}
