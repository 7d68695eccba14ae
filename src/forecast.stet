// What to expect from one plan.
//
// Once the jar's sprouting rate is fixed, the holes are independent. So each result is worked out
// for the whole season at one rate, and only then averaged over the rates. Averaging the rate first
// would give every hole a jar of its own, and hide the risk that the whole jar is poor.
import ./binomial { Chance, Tries }
import ./plans { Group, Plan, Sowing }
import ./quadrature
import ./quality { Quality }

pub data Forecast { chance_of_enough: F64, mean_filled: F64, mean_seeds_used: F64 }

pub fn forecast(plan: Plan, quality: Quality, survival: Chance, enough: Size) -> Forecast {
  var average = Forecast.zero()
  for node in quadrature.nodes(quality, plan.seeds_needed()) {
    average.add(node.weight, season(plan, node.rate * survival, enough))
  }

  average
}

fn Forecast.zero() -> Forecast {
  Forecast { chance_of_enough: 0.0, mean_filled: 0.0, mean_seeds_used: 0.0 }
}

fn Forecast.add(edit self, weight: F64, other: Forecast) {
  @chance_of_enough += weight * other.chance_of_enough
  @mean_filled += weight * other.mean_filled
  @mean_seeds_used += weight * other.mean_seeds_used
}

// `growth` is the chance that one seed both sprouts and survives.
fn season(plan: Plan, growth: Chance, enough: Size) -> Forecast {
  if plan.held_back == 0 { return last_sowing(plan.first, growth, enough) }

  // A plan that holds seed back gives every hole the same number at first.
  (every_hole, _) = plan.first.groups()
  first = filled_holes(every_hole, growth)
  outcomes = first.distribution()
  var total = Forecast {
    chance_of_enough: 0.0,
    mean_filled: first.mean(),
    mean_seeds_used: F64(plan.first.seeds),
  }

  for index, chance in outcomes.chances {
    filled = outcomes.fewest + index
    total.add(chance, last_sowing(plan.refill(plan.first.holes - filled), growth, enough - filled))
  }

  total
}

fn last_sowing(sowing: Sowing, growth: Chance, still_needed: Int) -> Forecast {
  (lighter, heavier) = sowing.groups()
  (light, heavy) = (filled_holes(lighter, growth), filled_holes(heavier, growth))
  Forecast {
    chance_of_enough: binomial.chance_of_at_least(still_needed, light, heavy),
    mean_filled: light.mean() + heavy.mean(),
    mean_seeds_used: F64(sowing.seeds),
  }
}

// Each hole is one try, however many seeds it has. It's filled unless all of them fail.
fn filled_holes(group: Group, growth: Chance) -> Tries {
  claim result.count == group.holes

  Tries { count: group.holes, chance: 1.0 - (1.0 - growth).powi(group.seeds_each) }
}
