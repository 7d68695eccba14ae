// Exact odds for the number of successes in independent tries.

pub type Chance = F64 where 0.0 <= it <= 1.0

// Tries that each succeed with the same chance.
pub data Tries { count: Size, chance: Chance }

// A chance below this is far under the rounding error of a sum of chances, so it's left out. The
// work then grows with the square root of the number of tries.
const negligible = 1e-20

// Holds the chance of each number of successes, starting from `fewest`.
pub data Distribution { fewest: Int, chances: List<F64> }

pub fn Tries.mean(self) -> F64 {
  claim 0.0 <= result <= F64(@count)

  F64(@count) * @chance
}

fn Tries.variance(self) -> F64 { @mean() * (1.0 - @chance) }

pub fn Tries.distribution(self) -> Distribution {
  // No outcome has more successes than there are tries.
  claim 0 <= result.fewest and result.fewest + result.chances.size - 1 <= @count

  // Working outward from the likeliest number, by the ratio between neighbors, avoids factorials
  // and powers that a float can't hold.
  likeliest = (F64(@count + 1) * @chance).to_int_clamped(0, @count)
  odds = @chance / (1.0 - @chance)
  var weights: List<F64> = [1.0], weight = 1.0, total = 1.0, fewest = likeliest
  while fewest > 0 and weight > negligible {
    weight *= F64(fewest) / (F64(@count - fewest + 1) * odds)
    weights.push(weight)
    total += weight
    fewest -= 1
  }

  weights.reverse()
  weight = 1.0
  var most = likeliest
  while most < @count and weight > negligible {
    weight *= F64(@count - most) * odds / F64(most + 1)
    weights.push(weight)
    total += weight
    most += 1
  }

  scale = 1.0 / total
  for edit share in weights { share *= scale }
  Distribution { fewest, chances: weights }
}

// Returns the chance that the two kinds of tries have at least `needed` successes between them.
pub fn chance_of_at_least(needed: Int, first: Tries, second: Tries) -> F64 {
  if needed <= 0 { return 1.0 }

  // Bernstein's inequality says when the mean is so far from `needed` that the outcome is settled.
  margin = first.mean() + second.mean() - (F64(needed) - 0.5)
  spread = first.variance() + second.variance() + margin.abs() / 3.0
  if margin * margin > -2.0 * negligible.ln() * spread {
    return if margin > 0.0 { 1.0 } else { 0.0 }
  }

  firsts = first.distribution()
  seconds = second.distribution()

  // With each extra success of the first kind, one more outcome of the second kind is enough.
  var total = 0.0, second_is_enough = 0.0, counted_from = seconds.chances.size
  for index, chance in firsts.chances {
    still_needed = needed - (firsts.fewest + index)
    while counted_from > 0 and seconds.fewest + counted_from > still_needed {
      counted_from -= 1
      second_is_enough += seconds.chances[counted_from]
    }

    total += chance * second_is_enough
  }

  total
}
