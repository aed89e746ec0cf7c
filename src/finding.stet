// What a command has to report.
import big { Integer }
import ./confirm { LinearRelation, PolynomialRelation }
import ./evidence { Support }

pub type Finding =
  | linear(LinearRelation, Support)
  | polynomial(PolynomialRelation, Support)
  // The relation's first number is the unknown.
  | formula(LinearRelation, Support)
  // A candidate fitted this many searched digits, and the withheld ones refuted it. Its
  // coefficients are never shown. For a linear one, there's one for each name.
  | near_miss(names: List<Text>, digits: Int, coefficients: List<Integer>)
  // The digits ran out when the search had covered coefficients of about this many digits.
  | no_relation(names: List<Text>, reach: Int)
  // The same, for the highest degree that was tried.
  | no_polynomial(name: Text, degree: Int, reach: Int)
  // The same, for the unknown with the whole list.
  | no_formula(name: Text, list: List<Text>, reach: Int)

pub fn Finding.is_relation(self) -> Bool { self is :linear(..) | :polynomial(..) | :formula(..) }
