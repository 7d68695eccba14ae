// What a sprouting test says about the jar's sprouting rate.
import ./binomial { Chance, Tries }

pub const max_tested = 1000

pub type Tested = Int where 1 <= it <= max_tested

pub data SproutTest { sprouted: Size, tested: Tested } where sprouted <= tested

// A beta distribution over the sprouting rate. Both weights are positive, so it never rules out
// that a seed sprouts, or that it fails.
pub type Quality { pub readonly sprouting: Int, pub readonly failing: Int }
  claim @sprouting >= 1 and @failing >= 1
  claim @sprouting + @failing <= max_tested + 2

// Takes every sprouting rate to be equally likely before the test.
pub fn Quality.after(cloth: SproutTest) -> Quality {
  claim result.sprouting == cloth.sprouted + 1
  claim result.sprouting + result.failing == cloth.tested + 2

  Quality { sprouting: cloth.sprouted + 1, failing: cloth.tested - cloth.sprouted + 1 }
}

// Returns the chance that the next seed from the jar sprouts.
pub fn Quality.mean(self) -> F64 {
  claim 0.0 < result < 1.0

  F64(@sprouting) / F64(@sprouting + @failing)
}

// Returns the rate that the jar's true rate is below, with the given chance, to twelve decimal
// places. It takes many to tell which tenth of a percent some rates are nearest to.
pub fn Quality.quantile(self, chance: Chance) -> F64 {
  // Chebyshev's inequality gives the first bounds.
  variance = @mean() * (1.0 - @mean()) / F64(@sprouting + @failing + 1)
  reach = (variance / min(chance, 1.0 - chance)).sqrt()
  var low = max(@mean() - reach, 0.0), high = min(@mean() + reach, 1.0)
  while high - low > 1e-13 {
    middle = (low + high) / 2.0
    if @chance_below(middle) < chance { low = middle } else { high = middle }
  }

  (low + high) / 2.0
}

// With whole weights, the beta distribution's tail equals a binomial one.
fn Quality.chance_below(self, rate: Chance) -> F64 {
  tries = Tries { count: @sprouting + @failing - 1, chance: rate }
  binomial.chance_of_at_least(@sprouting, tries, Tries { count: 0, chance: rate })
}
