import ./helpers { is_close }

type WholePercent = Int where 0 <= it <= 100

// Adds one try at a time, and leaves nothing out.
fn model(needed: Int, kinds: [Tries]) -> F64 {
  var chances: List<F64> = [1.0]
  for tries in kinds {
    for _ in 0..tries.count {
      chances.push(0.0)
      for successes in reverse 1..chances.size {
        chances[successes] =
          chances[successes] * (1.0 - tries.chance) + chances[successes - 1] * tries.chance
      }

      chances[0] *= 1.0 - tries.chance
    }
  }

  chances[min(needed, chances.size)..].sum()
}

test "matches adding one try at a time" (
  needed: u8,
  first_count: u8,
  first_percent: WholePercent,
  second_count: u8,
  second_percent: WholePercent,
) {
  first = Tries { count: first_count, chance: F64(first_percent) / 100.0 }
  second = Tries { count: second_count, chance: F64(second_percent) / 100.0 }
  expect is_close(chance_of_at_least(needed, first, second), model(needed, [first, second]))
}

test "is right on both sides of where the outcome counts as settled" {
  first = Tries { count: 120, chance: 0.45 }
  second = Tries { count: 80, chance: 0.6 }
  needed = each(0..202)
  expect is_close(chance_of_at_least(needed, first, second), model(needed, [first, second]))
}

// The variance is small here, but one tail is long.
test "is right on both sides of settled when the tries nearly all fail, or nearly all succeed" {
  rare = each(0.0001, 0.01, 0.1)
  chance = each(rare, 1.0 - rare)
  (first, second) = (Tries { count: 120, chance }, Tries { count: 80, chance })
  for needed in 0..202 {
    expect is_close(chance_of_at_least(needed, first, second), model(needed, [first, second]))
  }
}

test "sure and hopeless tries have one outcome" {
  sure = Tries { count: 5, chance: 1.0 }
  hopeless = Tries { count: 5, chance: 0.0 }
  expect chance_of_at_least(5, sure, hopeless) == 1.0
  expect chance_of_at_least(6, sure, hopeless) == 0.0
}

test "heads win half of the time in a million and one tosses" {
  first = Tries { count: 700_000, chance: 0.5 }
  second = Tries { count: 300_001, chance: 0.5 }
  expect is_close(chance_of_at_least(500_001, first, second), 0.5)
}
