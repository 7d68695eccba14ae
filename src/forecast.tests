import ./helpers { is_close }
import ./hole_model
import ./plans { Holes, plans_with_every_limit }
import ./quality { SproutTest, quality_after }

// Returns a later sowing that's certain to happen.
fn certain(survival: Chance) -> Late { Late { survival, chance: 1.0 } }

fn expect_close(actual: Forecast, expected: Forecast) {
  expect is_close(actual.chance_of_enough, expected.chance_of_enough)
  expect is_close(actual.mean_filled, expected.mean_filled)
  expect is_close(actual.mean_seeds_used, expected.mean_seeds_used)
}

// The model sows one seed at a time, and follows each thing that can happen to it. It has no
// sprouting rate. Every seed, on the cloth or in the field, is evidence about the next one, by
// Laplace's rule of succession.
data Season {
  sprouted: Int,
  seen: Int,
  seedlings: List<Int>,  // in each hole
  to_sow: List<Int>,     // the hole for each seed that's still to go in
  held_back: Int,
  gap_limit: Int,
  seeds_used: Int = 0,
}

// Goes round the holes up to `rounds` times, putting one seed in each while the seeds last.
fn deal(seeds: Int, holes: List<Int>, rounds: Int) -> List<Int> {
  var order = List<Int>()
  for _ in 0..rounds { order.extend(holes) }
  copy order.first_items(seeds)
}

// Returns the chance of enough filled holes, the mean number filled, and the mean seed used.
fn model(take now: Season, survival: F64, late: Late, enough: Int) -> [F64; 3] {
  if now.to_sow.is_empty() and now.held_back > 0 {
    holes = List.filled_by(now.seedlings.size, hole => Int(hole))
    to_sow = deal(now.held_back, holes.filter(hole => now.seedlings[hole] == 0), now.gap_limit)
    sown = model(Season { ..now, to_sow, held_back: 0 }, late.survival, late, enough)
    unsown = model(Season { ..now, held_back: 0 }, late.survival, late, enough)
    var either = [0.0; 3]
    for at in 0..3 {
      either[at] = late.chance * sown[at] + (1.0 - late.chance) * unsown[at]
    }

    return either
  }

  hole = now.to_sow.pop() else {
    filled = now.seedlings.count(seedlings => seedlings > 0)
    return [if filled >= enough { 1.0 } else { 0.0 }, F64(filled), F64(now.seeds_used)]
  }

  sprouts = F64(now.sprouted + 1) / F64(now.seen + 2)
  fates = [(1.0 - sprouts, 0, 0), (sprouts * (1.0 - survival), 1, 0), (sprouts * survival, 1, 1)]
  var total = [0.0; 3]
  for (chance, sprouted, survived) in fates {
    var next = Season { ..now, seen: now.seen + 1, seeds_used: now.seeds_used + 1 }
    next.sprouted += sprouted
    next.seedlings[hole] += survived
    for index, value in model(next, survival, late, enough) { total[index] += chance * value }
  }

  total
}

fn expect_the_model(
  cloth: SproutTest,
  jar: Size,
  holes: Holes,
  survival: Chance,
  late: Late,
  enough: Size,
) {
  for plan in plans_with_every_limit(jar, holes) {
    start = Season {
      sprouted: cloth.sprouted,
      seen: cloth.tested,
      seedlings: List.filled(holes, 0),
      to_sow: deal(plan.first.seeds, List.filled_by(holes, hole => Int(hole)), rounds: 3),
      held_back: plan.held_back,
      gap_limit: plan.gap_limit,
    }

    expected = model(start, survival, late, enough)
    actual = forecast(plan, Quality.after(cloth), survival, late, enough)
    expect is_close(actual.chance_of_enough, expected[0])
    expect is_close(actual.mean_filled, expected[1])
    expect is_close(actual.mean_seeds_used, expected[2])
  }
}

test "every small field matches following each seed" {
  holes = each(1..5)
  cloth = SproutTest { sprouted: 14, tested: 20 }
  late = each(certain(0.6), Late { survival: 0.25, chance: 0.8 })
  expect_the_model(cloth, jar: each(1..9), holes, survival: 0.6, late, enough: each(1..holes + 1))
}

test "any test and any survival match following each seed" (
  cloth: SproutTest,
  survival: Chance,
  late: Late,
) {
  expect_the_model(cloth, jar: 7, holes: 3, survival, certain(survival), enough: 2)
  expect_the_model(cloth, jar: 7, holes: 3, survival, late, enough: 2)
}

// These came from expanding each plan's polynomial in exact fractions, outside this program.
test "a field of 100 holes matches exact fractions" {
  forecasts = plans.for_the_table(250, 100)
    .map(plan => forecast(plan, quality_after(17, tested: 20), 0.7, certain(0.7), 80))
  chances = [
    0.00017357823805, 0.99538159412418, 0.66281691015621, 0.9938796829405, 0.89898655763436,
  ]
  seeds_used = [100.0, 225.93833031846, 200.0, 245.30190527171, 250.0]
  expect forecasts.size == 5
  for index, actual in forecasts {
    expect is_close(actual.chance_of_enough, chances[index])
    expect is_close(actual.mean_seeds_used, seeds_used[index])
  }
}

test "three seedlings in one hole don't make up for an empty one" {
  // One hole gets three seeds, and so does the other. Seed this good nearly always gives six
  // seedlings.
  three_each = plans.for_the_table(6, 2)[4]
  actual = forecast(three_each, quality_after(1000, tested: 1000), 1.0, certain(1.0), 3)
  all_three_fail = (1.0 / 1002.0) * (2.0 / 1003.0) * (3.0 / 1004.0)
  expect is_close(actual.mean_filled, 2.0 * (1.0 - all_three_fail))
  expect actual.chance_of_enough == 0.0
}

// If each hole had its own quality, the chance would be (21 / 22)^holes, which soon vanishes.
test "after a perfect test, all the holes share the doubt" {
  holes = each(1, 21, 100, 5000)
  one_each = plans.for_the_table(holes, holes)[0]
  actual = forecast(one_each, quality_after(20, tested: 20), 1.0, certain(1.0), holes)
  expect is_close(actual.chance_of_enough, 21.0 / F64(21 + holes))
}

// If a share q of the jar fails, a hole that can have four seeds stays empty with chance q^4. After
// one seed of one has failed, q has the density 2q, and averaging gives Wallis's product.
test "filling the gaps of a large field matches a closed formula" {
  holes = each(1, 30, 2000)
  var all_filled = 1.0
  for hole in 1..=holes { all_filled *= F64(2 * hole) / F64(2 * hole + 1) }

  one_then_three = plans.for_the_table(4 * holes, holes)[1]
  actual = forecast(one_then_three, quality_after(0, tested: 1), 1.0, certain(1.0), holes)
  expect is_close(actual.chance_of_enough, all_filled)
  expect is_close(actual.mean_filled, F64(holes) * 2.0 / 3.0)
  expect is_close(actual.mean_seeds_used, F64(holes) * 3.0)
}

// In the same way, a hole that can have nine seeds stays empty with chance q^9, which averages
// 2/11.
test "three seeds and then six in a large field match a closed formula" {
  holes = each(1, 30, 2000)
  three_then_six = plans.for_the_table(9 * holes, holes)[5].with_each_limit(9 * holes)[3]
  actual = forecast(three_then_six, quality_after(0, tested: 1), 1.0, certain(1.0), holes)
  var all_filled = 1.0
  for hole in 1..=holes { all_filled *= F64(9 * hole) / F64(9 * hole + 2) }

  expect is_close(actual.chance_of_enough, all_filled)
  expect is_close(actual.mean_filled, F64(holes) * 9.0 / 11.0)
  expect is_close(actual.mean_seeds_used, F64(holes) * (3.0 + 6.0 * 2.0 / 5.0))
}

test "lower late figures never give better odds, or change a plan that holds nothing back" (
  cloth: SproutTest,
  survival: Chance,
  late: Late,
  share: Chance,
) {
  (holes, jar, enough) = each((1, 9, 1), (12, 29, 10), (30, 200, 24))
  quality = Quality.after(cloth)
  for plan in plans_with_every_limit(jar, holes) {
    before = forecast(plan, quality, survival, late, enough)
    for lower in [
      Late { ..late, survival: share * late.survival },
      Late { ..late, chance: share * late.chance },
    ] {
      after = forecast(plan, quality, survival, lower, enough)
      expect after.chance_of_enough <= before.chance_of_enough
        or is_close(after.chance_of_enough, before.chance_of_enough)
      if plan.held_back == 0 { expect after == before }
    }
  }
}

test "a field of 40 holes matches adding one hole at a time" {
  (sprouted, tested, survival, late, enough) = each(
    (1, 2, 1.0, certain(1.0), 20),
    (10, 20, 0.6, certain(0.6), 32),
    (20, 20, 0.9, certain(0.9), 40),
    (17, 20, 0.7, Late { survival: 0.35, chance: 0.8 }, 32),
    (16, 20, 0.2, Late { survival: 0.9, chance: 0.5 }, 20),
  )

  cloth = SproutTest { sprouted, tested }
  for plan in plans_with_every_limit(each(33, 57, 101, 175, 290), 40) {
    expect_close(
      forecast(plan, Quality.after(cloth), survival, late, enough),
      hole_model.of_plan(plan, cloth, survival, late, enough),
    )
  }
}

test "a single sowing matches adding one hole at a time, at the chances for its time" {
  cloth = SproutTest { sprouted: 17, tested: 20 }
  late = Late { survival: 0.9, chance: 0.8 }
  for sowing in plans.to_suggest(each(33, 101, 175, 290), 40) {
    (survival, happens) = if sowing.timing is :now { (0.4, 1.0) } else { (0.9, 0.8) }
    expect_close(
      forecast_single(sowing, Quality.after(cloth), survival: 0.4, late, enough: 30),
      hole_model.of_one_sowing(sowing.seeds, holes: 40, cloth, survival, happens, enough: 30),
    )
  }
}
