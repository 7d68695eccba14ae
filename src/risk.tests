import ./binomial { Chance }
import ./comparison { chosen_split, compare }
import ./quality { SproutTest }
import ./situation { of_twenty }

// Tries every percent, in a table that has only the chosen plan and the rows that hold nothing
// back.
fn expect_a_true_break_even(case: Situation) {
  rows = compare(case)
  best = ranking.choose(rows)
  plan = rows[best].plan
  if plan.held_back == 0 { return }

  lowest = break_even(case, rows, best)
  rivals = rows.filter(row => row.plan.held_back == 0 or row.plan == plan)
  for percent in 0..=100 {
    changed = Situation { ..case, late_survival: F64(percent) / 100.0 }
    tried = rivals.map(row => Row.of_plan(changed, row.plan))
    expect (tried[ranking.choose(tried)].plan == plan) == (percent >= lowest)
  }
}

test "the plan wins from its break-even up, and never below it" {
  (holes, enough) = each((1, 1), (3, 3), (6, 4))
  (sprouted, survival, late_chance) = each((1, 0.1, 1.0), (12, 0.5, 0.9), (20, 1.0, 1.0))
  cloth = SproutTest { sprouted, tested: 20 }
  for jar in holes + 1..=7 * holes by holes / 2 + 1 {
    expect_a_true_break_even(Situation { cloth, jar, holes, survival, enough, late_chance })
  }
}

test "the break-even is true where the plan's odds cross 5.0%" {
  cloth = SproutTest { sprouted: 13, tested: 20 }
  late_chance = each(0.41, 0.6, 1.0)
  case = Situation { cloth, jar: 60, holes: 20, survival: 0.35, enough: 16, late_chance }
  expect chosen_split(case).1 > 0
  expect_a_true_break_even(case)
}

type JarForEightHoles = Int where 9 <= it <= 80

test "any test and any late figures have a true break-even" (
  cloth: SproutTest,
  jar: JarForEightHoles,
  survival: Chance,
  late_survival: Chance?,
  late_chance: Chance?,
) {
  if survival == 0.0 { return }
  expect_a_true_break_even(Situation {
    cloth,
    jar,
    holes: 8,
    survival,
    enough: 6,
    late_survival,
    late_chance,
  })
}

fn chosen_break_even(case: Situation) -> Int {
  rows = compare(case)
  break_even(case, rows, ranking.choose(rows))
}

// Holding the 101st seed back ties with sowing it at first, in all three figures.
test "the break-even counts a full tie with a later row as a win" {
  case = of_twenty(sprouted: 10, jar: 101, holes: 100, survival: 0.4)
  lowest = chosen_break_even(case)
  rows = compare(case.at_late_percent(lowest))
  expect rows[1].outlook == rows[2].outlook
  expect chosen_split(case.at_late_percent(lowest - 1)) != (100, 1)
}

// A second seed for one hole is worth as much later as at first only if it's as likely to survive.
test "the break-even can be 100%, or just above the late survival" {
  cloth = SproutTest { sprouted: 1, tested: 2 }
  case = Situation { cloth, jar: 2, holes: 1, survival: 1.0, enough: 1 }
  expect chosen_break_even(case) == 100
  expect chosen_break_even(Situation { ..case, survival: 0.505 }) == 51
}
