import ./helpers { is_close }

fn quality(sprouted: Size, tested: Tested) -> Quality {
  Quality.after(SproutTest { sprouted, tested })
}

test "neither a perfect test nor a failed one is proof" {
  expect is_close(quality(20, 20).mean(), 21.0 / 22.0)
  expect is_close(quality(0, 20).mean(), 1.0 / 22.0)
}

test "after a perfect test of 20, the chance of a rate below x is x to the 21st" {
  chance = each(0.05, 0.5, 0.95)
  expect (quality(20, 20).quantile(chance) - chance.pow(1.0 / 21.0)).abs() < 1e-6
}

test "swapping sprouted and failed seeds mirrors the range" {
  sprouted = each(0..21)
  low = quality(sprouted, 20).quantile(0.05)
  high = quality(20 - sprouted, 20).quantile(0.95)
  expect (low + high - 1.0).abs() < 2e-6
}

test "the largest test leaves almost no doubt about the rate" {
  huge = quality(each(0, 1 << 55, 1 << 56), 1 << 56)
  expect (huge.quantile(each(0.05, 0.95)) - huge.mean()).abs() < 1e-6
}
