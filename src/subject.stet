// Withholds the last digits of each decimal, and keeps them from the searches. package.stet lets no
// other module start a search, and only this one can make the Searched that a search runs on.
import big { Integer, power }
import ./guess
import ./input { Constant }
import ./interval { Interval, at_common_scale }
import ./lean
import ./pslq { Cancelled, Candidate, Ending }

// A number as it was supplied, and as the searches see it.
pub type Subject {
  pub readonly constant: Constant,
  pub readonly seen: Interval,
  // How many significant digits were supplied, and how many of those are withheld.
  pub readonly digits: Size,
  pub readonly withheld: Size,
}
  claim if @constant.value.is_exact() {
    @seen == @constant.value
  } else {
    is_cut_short(@seen, @constant.value, @withheld)
  }

// What the last digit is worth once `count` are crossed out. A supplied decimal's radius is one
// unit of its own last digit.
spec fn kept_unit(x: Interval, count: Int) -> Int { x.radius.value() * power(10, count) }

// The digits that are left when the last `count` are crossed out, as a whole number.
spec fn kept_digits(x: Interval, count: Int) -> Int {
  if x.radius.value() == 0 { 0 } else { x.center.magnitude.value() / kept_unit(x, count) }
}

// The last digits are replaced by zeros, and could be anything.
spec fn is_cut_short(seen: Interval, supplied: Interval, count: Int) -> Bool {
  kept = kept_digits(supplied, count) * kept_unit(supplied, count)
  seen.center.value() == (if supplied.center.negative { -kept } else { kept })
    and seen.radius.value() == kept_unit(supplied, count)
    and seen.places == supplied.places
}

// As many digits are withheld as were asked for, or by default at least one, if a decimal has two.
pub spec fn withholds(subject: Subject, count: Int?) -> Bool {
  x = subject.constant.value
  if x.is_exact() { return true }
  if count is some(asked) { return subject.withheld == asked }
  subject.withheld >= 1 or x.center.magnitude.value() < 10 * x.radius.value()
}

pub data NothingLeftToSearch { name: Text, digits: Size }

// Withholds the last `count` digits of a decimal, or by default a fifth of them.
pub fn withhold(constant: Constant, count: Int?) -> Subject {
  claim if succeeds { result.constant == constant }
  claim if succeeds { withholds(result, count) }

  value = constant.value
  digits = value.supplied_digits()
  if value.is_exact() {
    return Subject { constant, seen: value, digits, withheld: 0 }
  }

  withheld = count else default_withheld(digits, value.places)
  if withheld >= digits { fail NothingLeftToSearch { name: constant.name, digits } }
  Subject { constant, seen: value.without_last_digits(withheld), digits, withheld }
}

// A fifth of a huge number's digits could be most of its places, and would hide its relation with
// smaller numbers. So it gives up only a fifth of its places, as long as that's a fair test.
fn default_withheld(digits: Size, places: Size) -> Int {
  if digits == 1 { return 0 }
  max(min(digits / 5, max(places / 5, 8)), 1)
}

// The numbers that one search is among. They all have the same number of places.
pub type Searched { pub readonly values: List<Interval> }

pub fn Searched.of(subjects: [Subject], positions: [Int]) -> Searched {
  require every i in positions { 0 <= i < subjects.size }

  Searched { values: at_common_scale(positions.map(i => subjects[i].seen)) }
}

pub fn Searched.of_powers(subject: Subject, degree: Size) -> Searched {
  Searched { values: subject.seen.powers(degree) }
}

pub fn Searched.search(self) -> Ending { pslq.search(@values) }

pub fn Searched.search_briefly(self) -> Ending? { pslq.search_briefly(@values) }

// Returns what `search` does, and sooner if a brief search is enough.
pub fn Searched.propose(self) -> Ending { @search_briefly() else @search() }

pub fn Searched.search_onward(self) -> List<Candidate> { pslq.search_onward(@values) }

pub fn Searched.search_coarsely(self, blur: Size, known: [List<Integer>]) -> Cancelled {
  pslq.search_coarsely(@values, blur, known)
}

pub fn Searched.lean_search(self) -> Candidate? { lean.search(@values) }

pub fn Searched.drops_evenly(self) -> Bool { lean.drops_evenly(@values) }

pub fn Searched.guess_set_aside(self, count: Int) -> List<Int> { guess.set_aside(@values, count) }

// Two decimals that are written alike, apart from their withheld digits.
spec fn differ_only_in_withheld(a: Subject, b: Subject) -> Bool {
  (x, y) = (a.constant.value, b.constant.value)
  if x.is_exact() or y.is_exact() { return x == y }
  a.withheld == b.withheld
    and x.places == y.places
    and x.radius.value() == y.radius.value()
    and x.center.negative == y.center.negative
    and kept_digits(x, a.withheld) == kept_digits(y, b.withheld)
}

// Whatever the withheld digits are, a search is given the same numbers.
pub proof fn powers_ignore_withheld_digits(a: Subject, b: Subject, degree: Size) {
  require differ_only_in_withheld(a, b)
  claim Searched.of_powers(a, degree) == Searched.of_powers(b, degree)

  look_alike(a, b)
}

pub proof fn lists_ignore_withheld_digits(a: [Subject], b: [Subject], positions: [Int]) {
  require a.size == b.size, every i in 0..a.size { differ_only_in_withheld(a[i], b[i]) }
  require every i in positions { 0 <= i < a.size }
  claim Searched.of(a, positions) == Searched.of(b, positions)

  prove every i in 0..a.size { a[i].seen == b[i].seen } by { look_alike(a[i], b[i]) }
}

proof fn look_alike(a: Subject, b: Subject) {
  require differ_only_in_withheld(a, b)
  claim a.seen == b.seen

  a.seen.center.equals_by_value(b.seen.center)
  a.seen.radius.equals_by_value(b.seen.radius)
}
