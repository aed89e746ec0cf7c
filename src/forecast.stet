// Where a search ends if there's no relation. That depends on little but the count of the numbers
// and their precision, so it can be said without running the search.
//
// The constants were fitted to a million searches of 2 to 110 random numbers, or powers of one.
// Each range holds for all but about one search in 10,000. All sizes are in bits.
import math { pi, tau }
import ./interval { Interval, digits_per_bit, log2 }
import ./positions { all_positions }

pub data Forecast {
  count: Size,
  // The norm that the coefficients would share out evenly among them.
  norm: F64,
  // How far the largest uncertainty stands above the next. If it stands alone, one small
  // coefficient can let the search run on.
  noise_lead: F64,
  // How far the largest number stands above the norm of the others.
  size_lead: F64,
  // A relation's sum is at least this far below the largest number times its coefficients' norm.
  precision: F64,
}

pub fn of_values(values: [Interval]) -> Forecast {
  of_logs(values.map(value => log2(value.center.magnitude)), values.map(each => each.radius_log2()))
}

// The same for x.powers(degree), without working them out.
pub fn of_powers(x: Interval, degree: Size) -> Forecast {
  one = F64(x.places) / digits_per_bit
  (size, radius) = (log2(x.center.magnitude) - one, x.radius_log2() - one)
  of_logs(
    List.filled_by(degree + 1, k => F64(k) * size),
    List.filled_by(degree + 1, k => F64(k).log2() + F64(k - 1) * size + radius),
  )
}

fn of_logs(sizes: [F64], take radii: List<F64>) -> Forecast {
  top = sizes.find_max_by(size => size) else panic("a search has two numbers")
  others = all_positions(sizes.size).filter(i => i != top)

  // The largest number's term has to cancel the others, so its coefficient is smaller by its lead,
  // and its uncertainty counts for that much less. That needs its own size to be well known.
  size_lead = max(sizes[top] - norm_of(others.map(i => sizes[i]), 2.0), 0.0)
  if radii[top] < sizes[top] - 64.0 { radii[top] -= size_lead }
  noise = norm_of([radii[top], norm_of(others.map(i => radii[i]), 2.0)], 1.0)
  [.., next, largest] = radii.sorted_by(radius => radius) else panic("a search has two numbers")
  Forecast {
    count: sizes.size,
    norm: (norm_of(sizes, 2.0) - norm_of(radii, 1.0)) / F64(sizes.size),
    noise_lead: largest - next,
    size_lead,
    precision: sizes[top] - noise,
  }
}

fn norm_of(logs: [F64], power: F64) -> F64 {
  largest = logs.max() else panic("a search has two numbers")
  if largest == -F64.infinity() { return largest }
  largest + logs.sum(each => ((each - largest) * power).exp2()).log2() / power
}

// How far the first entry of a fully reduced diagonal usually is above their mean, and the last
// below it.
pub fn Forecast.tilt(self) -> F64 { 0.031 * F64(@count) - 0.29 }

// How far a result strays from its usual value: by this many bits shared among the numbers, or with
// many numbers by a small amount of its own.
pub fn Forecast.scatter(self, bits: F64) -> F64 {
  max(bits / F64(@count - 1), max(0.5, F64(@count) / 120.0))
}

// How far above `norm` the shortest coincidence is. A ball of that radius has a volume of one.
pub fn Forecast.shortest_by_chance(self) -> F64 {
  n = F64(@count)
  0.5 * (n / (tau * F64(1).exp())).log2() + (pi * n).log2() / (2.0 * n)
}

// Says whether every coefficient has room for this many bits. If one is likely to be zero, the
// search is really among fewer numbers, and may run on.
pub fn Forecast.has_room(self, bits: F64) -> Bool { @norm - @size_lead >= bits }

// Returns a norm that the search's candidate stays below.
pub fn Forecast.longest_candidate(self) -> F64 { @norm + @tilt() + @scatter(14.0) + 0.3 }

// Returns the least and the most that the search's reach could be. With under ten bits for each
// number, the search ends before it has settled.
pub fn Forecast.reach(self) -> (F64, F64)? {
  if not @has_room(10.0) { return none }
  usual = @norm - @tilt()
  (usual - @scatter(13.0), usual + @scatter(min(7.0 + 0.8 * @noise_lead, 14.0)))
}
