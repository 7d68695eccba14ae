import ./helpers { is_close }
import ./hole_model { chances_of_filled }

pub fn quality_after(sprouted: Size, tested: Tested) -> Quality {
  Quality.after(SproutTest { sprouted, tested })
}

test "neither a perfect test nor a failed one is proof" {
  expect is_close(quality_after(20, tested: 20).mean(), 21.0 / 22.0)
  expect is_close(quality_after(0, tested: 20).mean(), 1.0 / 22.0)
}

test "after a perfect test of 20, the chance of a rate below x is x to the 21st" {
  chance = each(0.05, 0.5, 0.95)
  expect (quality_after(20, tested: 20).quantile(chance) - chance.pow(1.0 / 21.0)).abs() < 1e-12
}

test "swapping sprouted and failed seeds mirrors the range" {
  sprouted = each(0..21)
  low = quality_after(sprouted, tested: 20).quantile(0.05)
  high = quality_after(20 - sprouted, tested: 20).quantile(0.95)
  expect (low + high - 1.0).abs() < 2e-12
}

test "after the largest perfect test, the chance of a rate below x is x to the 1,001st" {
  chance = each(0.05, 0.95)
  expected = chance.pow(1.0 / 1001.0)
  expect (quality_after(1000, tested: 1000).quantile(chance) - expected).abs() < 1e-12
  expect (quality_after(0, tested: 1000).quantile(1.0 - chance) - (1.0 - expected)).abs() < 1e-12
}

// Returns the chance that the true rate is below this one. That's the chance that more than
// `sprouted` of `tested + 1` seeds would sprout at this rate.
fn chance_below_by_seeds(cloth: SproutTest, rate: F64) -> F64 {
  seeds = cloth.tested + 1
  chances_of_filled(seeds, holes: seeds, rounds: 1, growth: rate)[cloth.sprouted + 1..].sum()
}

// Some ends come very near to a half between two tenths. slow/ranges.stet tries them all.
test "both ends of any test's range are right to twelve places" (cloth: SproutTest) {
  chance = each(0.05, 0.95)
  end = Quality.after(cloth).quantile(chance)
  expect chance_below_by_seeds(cloth, end - 1e-12) < chance
  expect chance_below_by_seeds(cloth, end + 1e-12) > chance
}
