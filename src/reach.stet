// How many digits of coefficients a search has covered, when it has found nothing.
import ./interval { digits_per_bit }
import ./pslq { Ending }
import ./shortcut { Outlook }

pub fn digits_covered(ending: Ending) -> Int {
  coefficient_digits(ending.reach, ending.candidate.coefficients.size)
}

// Returns the digits that a fruitless search would cover, unless that's too close to call.
pub fn certain_reach(outlook: Outlook) -> Int? {
  :nothing(expected) = outlook else return none
  (least, most) = try expected.reach()
  digits = coefficient_digits(least * digits_per_bit, expected.count)
  if digits == coefficient_digits(most * digits_per_bit, expected.count) { digits } else { none }
}

// The search's reach limits a relation's norm, which is up to sqrt(n) times its largest
// coefficient.
fn coefficient_digits(reach: F64, count: Size) -> Int {
  max(reach - F64(count).sqrt().log10(), 0.0).to_int() else panic("the reach is finite")
}
