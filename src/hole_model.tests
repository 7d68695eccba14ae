// A slow model that reaches fields where the program starts to leave out what's negligible. It adds
// one hole at a time, and averages over the rate by another rule, with no shortcuts. It takes only
// types from the program, so that one slip can't change both.
import math
import ./forecast { Forecast, Late }
import ./plans { Plan }
import ./quality { SproutTest }

pub fn of_plan(plan: Plan, cloth: SproutTest, survival: F64, late: Late, enough: Int) -> Forecast {
  holes = plan.first.holes
  var total = Forecast { chance_of_enough: 0.0, mean_filled: 0.0, mean_seeds_used: 0.0 }
  for (rate, weight) in rates_after(cloth, plan.first.seeds + plan.held_back) {
    for early, first_chance in chances_of_filled(plan.first.seeds, holes, 3, rate * survival) {
      gaps = holes - early
      for (seeds, happens) in [(Int(plan.held_back), late.chance), (0, 1.0 - late.chance)] {
        if happens == 0.0 { continue }
        growth = rate * late.survival
        for later, later_chance in chances_of_filled(seeds, gaps, plan.gap_limit, growth) {
          chance = weight * first_chance * happens * later_chance
          used = plan.first.seeds + min(seeds, plan.gap_limit * gaps)
          if early + later >= enough { total.chance_of_enough += chance }
          total.mean_filled += chance * F64(early + later)
          total.mean_seeds_used += chance * F64(used)
        }
      }
    }
  }

  total
}

// Sows the seeds evenly, all at once. `happens` is the chance that they're sown at all.
pub fn of_one_sowing(
  seeds: Int,
  holes: Int,
  cloth: SproutTest,
  survival: F64,
  happens: F64,
  enough: Int,
) -> Forecast {
  var chance_of_enough = 0.0, mean_filled = 0.0
  for (rate, weight) in rates_after(cloth, seeds) {
    for filled, chance_if_sown in chances_of_filled(seeds, holes, 6, rate * survival) {
      chance = weight * happens * chance_if_sown
      if filled >= enough { chance_of_enough += chance }
      mean_filled += chance * F64(filled)
    }
  }

  Forecast { chance_of_enough, mean_filled, mean_seeds_used: happens * F64(seeds) }
}

// Returns the chance of each number of filled holes, once the seeds are dealt round them.
pub fn chances_of_filled(seeds: Int, holes: Int, rounds: Int, growth: F64) -> List<F64> {
  var chances = List.filled(holes + 1, 0.0)
  chances[0] = 1.0
  for hole in 0..holes {
    var stays_empty = 1.0
    for round in 0..rounds {
      if round * holes + hole < seeds { stays_empty *= 1.0 - growth }
    }

    for filled in reverse 0..=hole {
      chances[filled + 1] += chances[filled] * (1.0 - stays_empty)
      chances[filled] *= stays_empty
    }
  }

  chances
}

// Returns rates, each weighted by how well it fits the test. The weights add up to 1, and give an
// exact average for so many seeds.
fn rates_after(cloth: SproutTest, seeds: Int) -> List<(F64, F64)> {
  failed = cloth.tested - cloth.sprouted
  fits = even_rates(seeds + cloth.tested + 1)
    .map(((rate, share)) => (rate, share * rate.powi(cloth.sprouted) * (1.0 - rate).powi(failed)))
  total = fits.sum(((_, fit)) => fit)
  fits.map(((rate, fit)) => (rate, fit / total))
}

// Returns rates and their weights by Fejér's first rule, which is exact below the degree `count`.
fn even_rates(count: Int) -> List<(F64, F64)> {
  List.filled_by(count, index => {
    angle = math.pi * (F64(index) + 0.5) / F64(count)
    var weight = 1.0
    for term in 1..=count / 2 {
      weight -= 2.0 * (F64(2 * term) * angle).cos() / F64(4 * term * term - 1)
    }

    ((1.0 + angle.cos()) / 2.0, weight)
  })
}
