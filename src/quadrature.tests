import ./binomial { Tries }
import ./helpers { is_close }
import ./quality { SproutTest, quality_after }

// By Laplace's rule of succession, each seed that sprouts counts as one more in the test.
fn chance_that_all_sprout(sprouted: Size, failed: Size, seeds: Int) -> F64 {
  var chance = 1.0
  for done in 0..seeds {
    chance *= F64(sprouted + done + 1) / F64(sprouted + failed + done + 2)
  }

  chance
}

fn average_power(sprouted: Size, failed: Size, seeds: Int) -> F64 {
  quality = quality_after(sprouted, tested: sprouted + failed)
  nodes(quality, seeds).sum(node => node.weight * node.rate.pow(F64(seeds)))
}

test "the chance that every seed sprouts is exact" (sprouted: u8, failed: u8, seeds: u8) {
  if sprouted == 0 and failed == 0 { return }
  expect is_close(
    average_power(sprouted, failed, seeds),
    chance_that_all_sprout(sprouted, failed, seeds),
  )
}

test "it's exact for tests of any size" {
  tested = each(21, 500, 1000)
  sprouted = each(0, 20, tested / 2, tested - 1, tested)
  failed = tested - sprouted
  seeds = each(0, 1, 2, 1000)
  expect is_close(
    average_power(sprouted, failed, seeds),
    chance_that_all_sprout(sprouted, failed, seeds),
  )
}

// The chance of enough sprouts climbs from 0 to 1 within a narrow band of rates, which is the
// hardest shape for a few nodes to follow.
test "a large field needs far fewer nodes than its degree" {
  seeds = 10_000
  rule = nodes(quality_after(1, tested: 1), seeds)
  expect rule.size < 600

  // After one seed of one has sprouted, the chance of k sprouts is in proportion to k + 1.
  for needed in [1, 100, 5000, 9000, 10_000] {
    average = rule.sum(node => {
      half = Tries { count: seeds / 2, chance: node.rate }
      node.weight * binomial.chance_of_at_least(needed, half, half)
    })

    expect is_close(average, 1.0 - F64(needed * (needed + 1)) / F64((seeds + 1) * (seeds + 2)))
  }
}

test "the nodes settle, and have the right mean" (cloth: SproutTest, seeds: u8) {
  quality = Quality.after(cloth)
  rule = nodes(quality, seeds)
  expect is_close(rule.sum(node => node.weight), 1.0)
  expect is_close(rule.sum(node => node.weight * node.rate), quality.mean())
}
