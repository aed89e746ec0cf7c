// What a linear search has come to, in rows and positions. Those only become named terms at the
// very end, to be reported.
import big { Integer }
import ./confirm { LinearRelation, Term }
import ./evidence { Margin, Proposal, Support }
import ./finding { Finding }
import ./group { Group }
import ./row { Row, involved_in, with_first_positive }
import ./subject { Subject }

pub type Outcome = relation(Relation) | near_miss(NearMiss) | nothing(Nothing)

pub data Relation { row: Row, support: Support, margin: Margin }

// The row fits this many searched digits, and the withheld ones refute it.
pub data NearMiss { row: Row, digits: Int, margin: Margin }

pub data Nothing {
  among: List<Int>,
  // The digits ran out when the search had covered coefficients of about this many digits.
  reach: Int,
  // The bound has shown that no combination cancels better than chance.
  is_ordinary: Bool = false,
  // The candidate fitted every digit, and was left out all the same.
  is_in_doubt: Bool = false,
}

pub fn Outcome.involves(self, position: Int) -> Bool {
  match self {
    :relation(relation) => not relation.row[position].is_zero()
    :near_miss(missed) => not missed.row[position].is_zero()
    :nothing(nothing) => nothing.among.has(position)
  }
}

// Returns the rows of the outcomes that are relations.
pub fn relation_rows(outcomes: [Outcome]) -> List<Row> {
  outcomes.filter_map(each => if each is :relation(relation) { relation.row } else { none })
}

// Returns the relation that a group's candidate makes, if it's confirmed and convincing.
pub fn as_relation(proposal: Proposal, group: Group) -> Relation? {
  row = group.row_for(with_first_positive(proposal.coefficients))
  _ = try confirm_row(row, group.input)
  support = try evidence.linear_support(proposal, group.supplied, group.seen.values)
  Relation { row, support, margin: proposal.margin }
}

// Returns the near miss that a group's candidate makes, if any. It mustn't be a relation.
pub fn as_near_miss(proposal: Proposal, group: Group) -> NearMiss? {
  digits = try evidence.linear_near_miss(proposal, group.seen.values)
  row = group.row_for(with_first_positive(proposal.coefficients))
  NearMiss { row, digits, margin: proposal.margin }
}

pub fn as_relation_or_near_miss(proposal: Proposal, group: Group) -> Outcome? {
  if as_relation(proposal, group) is some(relation) { return :relation(relation) }
  :near_miss(try as_near_miss(proposal, group))
}

// Returns the relation with these coefficients for a group's numbers, if it can be shown. They have
// to follow from relations that are already believed.
pub fn as_consequence(coefficients: [Integer], group: Group) -> Relation? {
  support = try evidence.inherited_support(coefficients, group.supplied, group.seen.values)
  row = group.row_for(coefficients)
  _ = try confirm_row(row, group.input)
  Relation { row, support, margin: Margin.inherited() }
}

pub fn Outcome.finding(self, input: [Subject]) -> Finding {
  match self {
    :relation(relation) => :linear(
      confirm_row(relation.row, input) else panic("a relation has been confirmed"),
      relation.support,
    )
    :near_miss(missed) => {
      involved = involved_in(missed.row)
      :near_miss(names_at(involved, input), missed.digits, involved.map(i => missed.row[i]))
    }
    :nothing(nothing) => :no_relation(names_at(nothing.among, input), nothing.reach)
  }
}

fn names_at(positions: [Int], input: [Subject]) -> List<Text> {
  positions.map(i => input[i].constant.name)
}

pub spec fn starts_with(relation: LinearRelation, subject: Subject) -> Bool {
  relation.terms.first() is some(term) and term.constant == subject.constant
}

// Puts a row through the exact check.
pub fn confirm_row(row: [Integer], input: [Subject]) -> LinearRelation? {
  claim if result is some(relation) and input.size > 0 and not row[0].is_zero() {
    starts_with(relation, input[0])
  }

  var terms = List<Term>()
  for i, subject in input {
    invariant if i == 0 {
      terms.is_empty()
    } else {
      row[0].is_zero() or (terms.size > 0 and terms[0].constant == input[0].constant)
    }

    if not row[i].is_zero() {
      terms.push(Term { coefficient: row[i], constant: subject.constant })
    }
  }

  confirm.linear(terms)
}
