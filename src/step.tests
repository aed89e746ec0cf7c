import random
import ./interval { power_of_ten }
import ./plain_steps { plain_linear }
import ./samples { decimal, plant, random_integer, subjects_of }

// The search is most easily misled when a gap has about as many digits as it hides.
test "two unrelated pairs show no relation, wherever the search drops from" {
  set_time_limit(120s)
  for seed in 0..1500 {
    var rng = random.new(u64(seed))
    zeros = 12 + seed % 3
    places = 2 * zeros + 1 + seed / 3 % 2
    (a, b) = (random_integer(edit rng, 50), random_integer(edit rng, places))
    values = [
      decimal(a, 50),
      decimal(a.add(random_integer(edit rng, 50 - zeros)), 50),
      decimal(b.mul(power_of_ten(50 - places)), 50),
      decimal(b.add(random_integer(edit rng, places - zeros)), places),
    ]

    expect usual_step(Group.of_all(subjects_of(values, 1))).outcome is :nothing(_)
  }
}

// Each relation is given one more place at a time, from too few to plenty. The seeds are fixed,
// because pure chance may go unreported.
test "wherever the full search sees a near miss, the shortcut doesn't say that there's nothing" {
  set_time_limit(120s)
  var near_misses = 0, shortcuts = 0
  for count in [3, 4, 5, 7, 10, 14, 20] {
    digits = 2 + 40 / count
    for seed in 0..3 {
      for spare in -8..14 {
        places = 5 * count * digits / 4 + spare
        var values = samples.plant_dense(u64(seed), count, 1, digits, places).values
        values[0].center = values[0].center.add(power_of_ten(places / 5 - 2))
        all_of = subjects_of(values)
        seen = Group.of_all(all_of).seen
        is_skipped = shortcut.linear(seen, values) is :nothing(_)
        is_missed = step_from(seen.search(), Group.of_all(all_of)).outcome is :near_miss(_)
        expect not (is_skipped and is_missed)
        near_misses += Int(is_missed)
        shortcuts += Int(is_skipped)
      }
    }
  }

  expect near_misses >= 50 and shortcuts >= 50
}

test "the shortcuts are taken where the answer is clear" {
  values = plant(1, 12, 2, 124).values
  is_taken = List.filled_by(2, k => {
    some_of = subjects_of(values[k..])
    step_by_shortcut(Group.of_all(some_of), each(true, false)) is not none
  })

  expect is_taken == [true, true]
}

// A lean search that saw the wrong digit would find nothing, and leave it to the full one.
test "the shortcut's search doesn't notice a wrong withheld digit" {
  var values = plant(1, 12, 2, 124).values
  values[0].center = values[0].center.add(power_of_ten(20))
  all_of = subjects_of(values)
  expect step_by_shortcut(Group.of_all(all_of), each(true, false))?.outcome is some(:near_miss(_))
}

test "a number that's a huge combination of the others takes the shortcut" (seed: u64) {
  all_of = subjects_of(plant(seed, 6, 15, 200).values)
  step = step_by_shortcut(Group.of_all(all_of), true)
  expect step?.outcome.finding(all_of) == plain_linear(all_of)[0]
}
