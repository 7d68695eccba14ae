// What to expect from a plan, or from a single sowing.
//
// Once the jar's sprouting rate is fixed, the holes are independent. So each result is worked out
// for the whole season at one rate, and only then averaged over the rates. Averaging the rate first
// would give every hole a jar of its own, and hide the risk that the whole jar is poor.
import parallel
import ./binomial { Chance, Tries }
import ./plans { Group, Plan, SingleSowing, Sowing }
import ./quadrature { Node }
import ./quality { Quality }

pub data Forecast { chance_of_enough: F64, mean_filled: F64, mean_seeds_used: F64 }

// How the later sowing fares. `chance` is that the gaps can be sown at all, which is one event for
// the whole field.
pub data Late { survival: Chance, chance: Chance }

pub fn Late.can_help(self) -> Bool {
  claim result == (@survival != 0.0 and @chance != 0.0)

  @survival > 0.0 and @chance > 0.0
}

pub fn forecast(
  plan: Plan,
  quality: Quality,
  survival: Chance,
  late: Late,
  enough: Size,
) -> Forecast {
  // The average is exact only if it allows for the seeds of both sowings.
  claim before quadrature.nodes(belief, seeds) {
    belief == quality and seeds >= plan.first.seeds + plan.held_back
  }

  // The time and the memory grow with these seeds, which are limited however full the jar is.
  claim before quadrature.nodes(_, seeds) { seeds <= 9_000_000 }

  nodes = quadrature.nodes(quality, plan.seeds_needed())
  seasons = parallel.map(nodes, node => season(plan, node.rate, survival, late, enough))

  // What's claimed of a season below holds for this plan, at every rate in the average.
  prove every index, node in nodes {
    identical(seasons[index], season(plan, node.rate, survival, late, enough))
  }

  weighted_average(nodes, seasons)
}

pub fn forecast_single(
  sowing: SingleSowing,
  quality: Quality,
  survival: Chance,
  late: Late,
  enough: Size,
) -> Forecast {
  // As for a plan, the average allows for every seed, and the work is limited.
  claim before quadrature.nodes(belief, seeds) {
    belief == quality and sowing.seeds <= seeds <= 9_000_000
  }

  nodes = quadrature.nodes(quality, sowing.seeds)
  seasons = parallel.map(nodes, node => single_season(sowing, node.rate, survival, late, enough))

  // What's claimed of a single season below holds for this sowing, at every rate in the average.
  prove every index, node in nodes {
    identical(seasons[index], single_season(sowing, node.rate, survival, late, enough))
  }

  weighted_average(nodes, seasons)
}

fn weighted_average(nodes: [Node], seasons: [Forecast]) -> Forecast {
  var average = Forecast.zero()
  for index, node in nodes { average.add(node.weight, seasons[index]) }
  average
}

fn Forecast.zero() -> Forecast {
  Forecast { chance_of_enough: 0.0, mean_filled: 0.0, mean_seeds_used: 0.0 }
}

fn Forecast.add(edit self, weight: F64, other: Forecast) {
  @chance_of_enough += weight * other.chance_of_enough
  @mean_filled += weight * other.mean_filled
  @mean_seeds_used += weight * other.mean_seeds_used
}

fn season(plan: Plan, rate: Chance, survival: Chance, late: Late, enough: Size) -> Forecast {
  // Each hole counts toward `enough` just once: as filled by the first sowing, or as one try in the
  // last.
  claim before binomial.chance_of_at_least(still_needed, light, heavy) {
    filled_before = enough - still_needed
    filled_before >= 0 and filled_before + light.count + heavy.count == plan.first.holes
  }

  // The odds count on just the seed that the plan has, up to its limit in each gap.
  claim before last_sowing(sowing, _, _) {
    if plan.held_back == 0 {
      sowing == plan.first
    } else {
      sowing.seeds == min(plan.held_back, plan.gap_limit * sowing.holes)
    }
  }

  // Neither sowing has more tries than the field has holes, however many seeds it has.
  claim before binomial.Tries.distribution(tries) { tries.count <= plan.first.holes }

  // Every hole, in both sowings, is sown from the same jar. Each sowing has its own survival.
  claim before filled_holes(_, chance) {
    if plan.held_back == 0 or filled_holes never called {
      chance == rate * survival
    } else {
      chance == rate * late.survival
    }
  }

  // A seed grows if it both sprouts and survives.
  (growth, late_growth) = (rate * survival, rate * late.survival)
  if plan.held_back == 0 { return last_sowing(plan.first, growth, enough) }

  // A plan that holds seed back gives every hole the same number at first.
  (every_hole, _) = plan.first.groups()
  first = filled_holes(every_hole, growth)
  outcomes = first.distribution()
  var total = Forecast {
    chance_of_enough: 0.0,
    mean_filled: first.mean(),
    mean_seeds_used: F64(plan.first.seeds),
  }

  for index, chance in outcomes.chances {
    filled = outcomes.fewest + index
    refill = plan.refill(plan.first.holes - filled)
    total.add(chance * late.chance, last_sowing(refill, late_growth, enough - filled))

    // If the gaps go unsown, no more seed is used, and the first sowing has to be enough by itself.
    if filled >= enough { total.chance_of_enough += chance * (1.0 - late.chance) }
  }

  total
}

pub proof fn holding_nothing_ignores_the_late_figures(
  plan: Plan,
  rate: Chance,
  survival: Chance,
  late: Late,
  other: Late,
  enough: Size,
) {
  require plan.held_back == 0
  claim identical(
    season(plan, rate, survival, late, enough),
    season(plan, rate, survival, other, enough),
  )
}

fn single_season(
  sowing: SingleSowing,
  rate: Chance,
  survival: Chance,
  late: Late,
  enough: Size,
) -> Forecast {
  // Each hole counts toward `enough` just once.
  claim before binomial.chance_of_at_least(needed, light, heavy) {
    needed == enough and light.count + heavy.count == sowing.holes
  }

  // The odds count on just this sowing's seed, at the survival for its time.
  claim before last_sowing(sown, growth, _) {
    sown == Sowing { holes: sowing.holes, seeds: sowing.seeds }
      and if sowing.timing is :now {
        growth == rate * survival
      } else {
        growth == rate * late.survival
      }
  }

  // The late figures don't change a sowing that's made now.
  claim if sowing.timing is :now {
    identical(result, last_sowing(sowing.spread(), rate * survival, enough))
  }

  if sowing.timing is :now { return last_sowing(sowing.spread(), rate * survival, enough) }

  // If the later sowing can't be made, no hole is filled and no seed is used.
  var total = Forecast.zero()
  total.add(late.chance, last_sowing(sowing.spread(), rate * late.survival, enough))
  total
}

fn last_sowing(sowing: Sowing, growth: Chance, still_needed: Int) -> Forecast {
  // However many seedlings come up, they fill no more holes than there are, apart from rounding.
  claim result.mean_filled <= F64(sowing.holes) * (1.0 + 1e-14)

  // The tries are this sowing's holes, each with the chance for its own number of seeds.
  claim before binomial.chance_of_at_least(_, first, second) {
    first == filled_holes(sowing.groups().0, growth)
      and second == filled_holes(sowing.groups().1, growth)
  }

  (lighter, heavier) = sowing.groups()
  (light, heavy) = (filled_holes(lighter, growth), filled_holes(heavier, growth))
  prove light.mean() + heavy.mean() <= F64(light.count) + F64(heavy.count)
  prove F64(light.count) + F64(heavy.count) <= F64(sowing.holes) * (1.0 + 1e-14) by {
    counts_add_up(light.count, heavy.count, sowing.holes)
  }

  Forecast {
    chance_of_enough: binomial.chance_of_at_least(still_needed, light, heavy),
    mean_filled: light.mean() + heavy.mean(),
    mean_seeds_used: F64(sowing.seeds),
  }
}

// Each hole is one try, however many seeds it has. It's filled unless all of them fail.
fn filled_holes(group: Group, growth: Chance) -> Tries {
  claim result.count == group.holes
  claim if group.seeds_each <= 6 {
    (result.chance - chance_of_a_first_seedling(group.seeds_each, growth)).abs() <= 1e-14
  }

  Tries { count: group.holes, chance: 1.0 - (1.0 - growth).powi(group.seeds_each) }
}

// Counts only a hole's first seedling: a seed adds its chance if all those before it have failed.
spec fn chance_of_a_first_seedling(seeds: Int, growth: F64) -> F64 {
  failure = 1.0 - growth
  two_fail = failure * failure
  three_seeds = growth + failure * growth + two_fail * growth
  fourth = two_fail * failure * growth
  match seeds {
    0 => 0.0
    1 => growth
    2 => growth + failure * growth
    3 => three_seeds
    4 => three_seeds + fourth
    5 => three_seeds + fourth + failure * fourth
    else => three_seeds + fourth + failure * fourth + two_fail * fourth
  }
}

proof fn counts_add_up(light: Size, heavy: Size, holes: Size) {
  require light + heavy == holes
  claim F64(light) + F64(heavy) <= F64(holes) * (1.0 + 1e-14)
}
