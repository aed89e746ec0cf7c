// A formula never uses a number that's a combination of earlier ones on the list. Such a number has
// an account, which is a relation between it and earlier numbers that have none.
part of identify

// Each account is kept under its last number's position.
type Accounts {
  // These are all the numbers of the input.
  numbers: read Group,
  // What a search of the whole list has found.
  found_together: Map<Int, Row>,
  // The numbers that have been looked into.
  settled: Map<Int, Row?> = Map(),
}

fn Accounts.new(numbers: Group) -> Accounts {
  var found_together = Map<Int, Row>(), solved = Elimination(numbers.size())
  if numbers.size() == 2 { return Accounts { numbers, found_together } }
  for row in relation_rows(relations_among(numbers.among(numbers.positions[1..]))) {
    rest = solved.apply(row)
    last = involved_in(rest).last() else panic("they're independent")
    solved.add(rest, last)
    found_together[last] = rest
  }

  Accounts { numbers, found_together }
}

// Returns the first of the unknown's relations that can still be shown once it's rewritten.
fn Accounts.first_formula(edit self, rows: [Row]) -> Relation? {
  for row in rows {
    rewritten = with_first_positive(@rewrite(row, row.size))
    if as_consequence(rewritten, @numbers) is some(formula) { return formula }
  }

  none
}

// Replaces each number before `end` that has an account.
fn Accounts.rewrite(edit self, take row: Row, end: Int) -> Row {
  for position in reverse 2..end {
    if row[position].is_zero() { continue }
    account = @account_of(position) else continue
    row = without_number(row, position, account)
  }

  row
}

fn Accounts.account_of(edit self, position: Int) -> Row? {
  if @settled.get(position) is some(account) { return account }
  var account = @first_confirmed(@found_together.get(position).map(row => [row]) else [], position)

  // The list's digits may be too few for all of it at once, just as the unknown's may.
  with_earlier = [position] + @numbers.positions[1..position]
  for size in 0..=largest_group {
    if account is not none { break }
    rows = relation_rows(among_groups(@numbers.input, with_earlier, size))
    account = @first_confirmed(rows, position)
  }

  @settled[position] = account
  account
}

// A short number can fit two long ones that differ, so a relation is checked after it's rewritten.
fn Accounts.first_confirmed(edit self, rows: [Row], position: Int) -> Row? {
  for row in rows {
    rewritten = @rewrite(row, position)
    if confirm_row(rewritten, @numbers.input) is not none { return rewritten }
  }

  none
}
