import ./plans { plans_with_every_limit }
import ./reader { read_gap_range, read_gap_step, read_steps }

// Returns the steps for the last plan that a jar allows in ten holes.
fn heaviest(jar: Size) -> Text {
  plan = plans.for_the_table(jar, 10).last() else panic("the jar isn't empty")
  text(plan, jar)
}

test "a jar that runs out is split between two kinds of hole" {
  expect heaviest(23)
    == "Plan\n- Sow 3 seeds per hole in 3 holes.\n- Sow 2 seeds per hole in 7 holes."
  expect heaviest(9) == "Plan\n- Sow 1 seed per hole in 9 holes.\n- Leave 1 hole unsown."
}

test "a small reserve has a line for each depth of sowing" {
  expect heaviest(36) == """
    Plan
    - Sow 3 seeds per hole in 10 holes.
    - Hold back 6 seeds for the gaps.
    - Once the seedlings are established, count the holes that have none, and sow those:
        1 to 2 gaps   3 seeds in each
        3 gaps        2 seeds in each
        4 to 6 gaps   1 seed in each, then a second while the seed lasts
        7 to 10 gaps  1 seed in each while the seed lasts
    """
}

test "the list of gaps starts from the limit" {
  up_to_six = plans.for_the_table(430, 100)[5].with_each_limit(430)[3]
  expect text(up_to_six, 430).ends_with("""
    and sow those:
        1 to 21 gaps    6 seeds in each
        22 to 26 gaps   5 seeds in each, then a sixth while the seed lasts
        27 to 32 gaps   4 seeds in each, then a fifth while the seed lasts
        33 to 43 gaps   3 seeds in each, then a fourth while the seed lasts
        44 to 65 gaps   2 seeds in each, then a third while the seed lasts
        66 to 100 gaps  1 seed in each, then a second while the seed lasts
    """)
}

test "seed that no gap could take is spare" {
  expect heaviest(100)
    .ends_with("1 to 10 gaps  3 seeds in each\n- That leaves at least 40 seeds to spare.")
}

test "a single spare seed is mentioned" {
  expect heaviest(60).ends_with("1 to 10 gaps  3 seeds in each")
  expect heaviest(61).ends_with("3 seeds in each\n- That leaves at least 1 seed to spare.")
}

test "a line offers a further seed just when some number of its gaps would get one" {
  holes = each(1..13)
  for jar in 1..=9 * holes + 1 {
    for plan in plans_with_every_limit(jar, holes) {
      for line in read_steps(text(plan, jar)).gap_lines {
        (fewest, most) = read_gap_range(line[0])
        (outright, if_it_lasts) = read_gap_step(line[1])
        var gets_one = false
        for gaps in fewest..=most {
          if plan.refill(gaps).seeds > outright * gaps { gets_one = true }
        }

        expect (if_it_lasts > outright) == gets_one
      }
    }
  }
}
