// A formula never uses a number that's a combination of earlier ones on the list. Such a number has
// an account, which is a relation between it and earlier numbers that have none.
part of linear

// A row has a coefficient for every subject, and each is kept under its last number's position.
type Accounts {
  subjects: [Subject],
  // What a search of the whole list has found.
  found_together: Map<Int, List<Integer>>,
  // The numbers that have been looked into.
  settled: Map<Int, List<Integer>?> = Map(),
}

fn Accounts.new(subjects: [Subject]) -> Accounts {
  var found_together = Map<Int, List<Integer>>(), solved = Elimination(subjects.size)
  if subjects.size == 2 { return Accounts { subjects, found_together } }
  for row in linear_relations(subjects[1..]).filter_map(finding => row_of(finding, subjects)) {
    rest = solved.apply(row)
    last = rest.find_last_where(each => not each.is_zero()) else panic("they're independent")
    solved.add(rest, last)
    found_together[last] = rest
  }

  Accounts { subjects, found_together }
}

// Returns the first of the unknown's relations that can still be shown once it's rewritten.
fn Accounts.first_formula(edit self, findings: [Finding], subjects: [Subject]) -> Finding? {
  require subjects.size >= 2
  claim if result is some(:formula(relation, _)) { starts_with(relation, subjects[0]) }

  for row in findings.filter_map(finding => row_of(finding, subjects)) {
    rewritten = with_first_positive(@rewrite(row, subjects.size))
    if rewritten[0].is_zero() { panic("no account has the unknown") }
    if Judge { numbers: Group.of_all(subjects) }.finding(rewritten)
        is some(:linear(relation, support)) {
      return :formula(relation, support)
    }
  }

  none
}

// Replaces each number before `end` that has an account.
fn Accounts.rewrite(edit self, take row: List<Integer>, end: Int) -> List<Integer> {
  for position in reverse 2..end {
    if row[position].is_zero() { continue }
    account = @account_of(position) else continue
    row = without_number(row, position, account)
  }

  row
}

fn Accounts.account_of(edit self, position: Int) -> List<Integer>? {
  if @settled.get(position) is some(account) { return account }
  var account = @first_confirmed(@found_together.get(position).map(row => [row]) else [], position)

  // The list's digits may be too few for all of it at once, just as the unknown's may.
  subjects = @subjects
  with_earlier = [subjects[position]] + subjects[1..position]
  for size in 0..=largest_group {
    if account is not none { break }
    rows = among_groups(with_earlier, size).filter_map(finding => row_of(finding, subjects))
    account = @first_confirmed(rows, position)
  }

  @settled[position] = account
  account
}

// A short number can fit two long ones that differ, so a relation is checked after it's rewritten.
fn Accounts.first_confirmed(edit self, rows: [List<Integer>], position: Int) -> List<Integer>? {
  for row in rows {
    rewritten = @rewrite(row, position)
    if confirm_row(rewritten, @subjects) is not none { return rewritten }
  }

  none
}
