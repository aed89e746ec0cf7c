import ./plain_steps { plain_linear }
import ./positions { all_positions }
import ./samples { much_related, rounded, subjects_of }

type ManyCount = Int where 2 <= it <= 18

// Some of these make a guess wrong: a short number is set aside out of turn, and a tiny one or a
// wrong digit is more than a guess looks at.
test "guessing ahead doesn't change which relations are shown" (
  seed: u64,
  count: ManyCount,
  odd: u8,
) {
  var values = much_related(seed, count, 1 + Int(odd) / 4 % 6, 40)
  match odd % 4 {
    0 => values[0].center = values[0].center.add_int(1000)
    1 => values[1] = rounded(values[1], 15)
    2 => values[1].places += 14
    else => {}
  }

  all_of = subjects_of(values)
  steps = steps_setting_aside(all_of, all_positions(values.size))
  expect steps.map(step => step.outcome.finding(all_of)) == plain_linear(all_of)
}

test "guesses at which number is set aside are usually right" {
  var right = 0
  for seed in 0..20 {
    all_of = subjects_of(much_related(u64(seed), 18, 5, 40))
    first = brief_step(Group.of_all(all_of)) else panic("the relations are small")
    right += Int(Group.of_all(all_of).seen.guess_set_aside(1).first() == first.set_aside)
  }

  expect right >= 18
}
