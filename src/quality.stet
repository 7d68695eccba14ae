// What a sprouting test says about the jar's sprouting rate.
import ./binomial { Chance, Tries }

pub type Tested = Int where 1 <= it <= 1 << 56  // This is any Size but 0.

pub data SproutTest { sprouted: Size, tested: Tested } where sprouted <= tested

// A beta distribution over the sprouting rate. Both weights are positive, so it never rules out
// that a seed sprouts, or that it fails.
pub type Quality { pub readonly sprouting: Int, pub readonly failing: Int }
  claim @sprouting >= 1 and @failing >= 1

// Takes every sprouting rate to be equally likely before the test.
pub fn Quality.after(cloth: SproutTest) -> Quality {
  claim result.sprouting == cloth.sprouted + 1
  claim result.sprouting + result.failing == cloth.tested + 2

  Quality { sprouting: cloth.sprouted + 1, failing: cloth.tested - cloth.sprouted + 1 }
}

// Returns the chance that the next seed from the jar sprouts.
pub fn Quality.mean(self) -> F64 { F64(@sprouting) / F64(@sprouting + @failing) }

// Returns the rate that the jar's true rate is below, with the given chance.
pub fn Quality.quantile(self, chance: Chance) -> F64 {
  var low = 0.0, high = 1.0
  for _ in 0..20 {  // This is enough for six decimal places.
    middle = (low + high) / 2.0
    if @chance_below(middle) < chance { low = middle } else { high = middle }
  }

  (low + high) / 2.0
}

// With whole weights, the beta distribution's tail equals a binomial one.
fn Quality.chance_below(self, rate: Chance) -> F64 {
  tries = Tries { count: @sprouting + @failing - 1, chance: rate }
  binomial.chance_of_at_least(@sprouting, tries, Tries { count: 0, chance: rate })
}
