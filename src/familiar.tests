import ./samples { parsed }

// These are cut off at 70 places, and came from other formulas than the program's.
const known: List<(Text, Text)> = [
  ("pi", "3.1415926535897932384626433832795028841971693993751058209749445923078164"),
  ("e", "2.7182818284590452353602874713526624977572470936999595749669676277240766"),
  ("gamma", "0.5772156649015328606065120900824024310421593359399235988057672348848677"),
  ("catalan", "0.9159655941772190150546035149323841107741493742816721342664981196217630"),
  ("ln2", "0.6931471805599453094172321214581765680755001343602552541206800094933936"),
  ("ln3", "1.0986122886681096913952452369225257046474905578227494517346943336374942"),
  ("ln1024", "6.9314718055994530941723212145817656807550013436025525412068000949339362"),
  ("ln524289", "13.1697983379857747043368257771478659975167552023418082885955093288556263"),
  ("ln999999", "13.8155095579637741037746151447726519121066087889153699989459990518370907"),
  ("sqrt2", "1.4142135623730950488016887242096980785696718753769480731766797379907324"),
  ("sqrt999999", "999.9994999998749999374999609374726562294921713867056579480743315467754383"),
  ("zeta2", "1.6449340668482264364724151666460251892189499012067984377355582293700074"),
  ("zeta3", "1.2020569031595942853997381615114499907649862923404988817922715553418382"),
  ("zeta99", "1.0000000000000000000000000000015777218104420236166444327830159601782237"),
]

fn bracket_of(name: Str, places: Size) -> Bracket {
  (Familiar.named(name) else panic("not a constant")).bracket(places)
}

fn width(x: Bracket) -> Nat {
  x.high.checked_sub(x.low) else panic("the ends are in order")
}

// Says whether the first bracket has all of the second, which has at least as many places.
fn encloses(coarse: Bracket, fine: Bracket) -> Bool {
  unit = power_of_ten(fine.places - coarse.places).magnitude
  coarse.low.mul(unit).compare(fine.low) <= 0 and fine.high.compare(coarse.high.mul(unit)) <= 0
}

test "each constant's bracket holds its known value, and is narrow" {
  for (name, digits) in known {
    low = parsed(digits).center.magnitude
    for places in 20..=60 {
      found = bracket_of(name, places)
      expect encloses(found, Bracket { low, high: low.add(whole(1)), places: 70 })
      expect width(found).compare(whole(10_000)) < 0
    }
  }
}

// A bound on a series' error that's too small shows up as a bracket that misses a finer one.
test "a bracket holds what more places give" (constant: Familiar, extra: u8) {
  places = 20 + Int(extra)
  expect encloses(constant.bracket(places), constant.bracket(places + 40))
}

test "only the names in the ranges are constants" {
  expect Familiar.named(
    each("ln1", "ln1000000", "sqrt1", "sqrt1000000", "zeta1", "zeta100", "ln", "ln0", "ln02")
  ) is none
  expect Familiar.named(
    each("ln+2", "ln-2", "ln 2", "ln2.0", "Pi", "pi2", "", "ln18446744073709551618")
  ) is none
}
