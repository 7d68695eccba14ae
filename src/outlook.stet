// Forecasts, rounded as they're shown, so that every choice can be checked against the report.
import ./average { Average }
import ./forecast { Forecast, Late }
import ./percent { Percent }
import ./plans { Plan, SingleSowing }
import ./quality { Quality }
import ./situation { Situation }

// The odds of enough, the holes filled and the seed used.
pub data Outlook { odds: Percent, filled: Average, used: Average }

pub data Row { plan: Plan, outlook: Outlook }

pub fn Row.of_plan(situation: Situation, plan: Plan) -> Row {
  claim result.plan == plan and result.outlook == Outlook.of_plan(situation, plan)

  Row { plan, outlook: Outlook.of_plan(situation, plan) }
}

pub fn Outlook.of_plan(situation: Situation, plan: Plan) -> Outlook {
  claim before forecast.forecast(sown, belief, survival, late, enough) {
    sown == plan and is_for_the_household(situation, belief, survival, late, enough)
  }

  claim last forecast.forecast returned worked_out
    and is_rounded_from(result, worked_out, plan.first.holes, plan.seeds_needed())

  quality = Quality.after(situation.cloth)
  expected =
    forecast.forecast(plan, quality, situation.survival, situation.late(), situation.enough)
  rounded(situation, expected, plan.first.holes, plan.seeds_needed())
}

pub fn Outlook.of_single(situation: Situation, sowing: SingleSowing) -> Outlook {
  claim before forecast.forecast_single(sown, belief, survival, late, enough) {
    sown == sowing and is_for_the_household(situation, belief, survival, late, enough)
  }

  claim last forecast.forecast_single returned worked_out
    and is_rounded_from(result, worked_out, sowing.holes, sowing.seeds)

  quality = Quality.after(situation.cloth)
  expected = forecast.forecast_single(
    sowing,
    quality,
    situation.survival,
    situation.late(),
    situation.enough,
  )
  rounded(situation, expected, sowing.holes, sowing.seeds)
}

// A forecast has this household's figures, and never takes the test at face value.
spec fn is_for_the_household(
  situation: Situation,
  belief: Quality,
  survival: F64,
  late: Late,
  enough: Int,
) -> Bool {
  survival == situation.survival
    and late == situation.late()
    and enough == situation.enough
    and belief.sprouting == situation.cloth.sprouted + 1
    and belief.failing == situation.cloth.tested - situation.cloth.sprouted + 1
}

// Rounds the forecast for sowing at most so many seeds in so many holes.
fn rounded(situation: Situation, expected: Forecast, holes: Size, seeds: Size) -> Outlook {
  claim is_rounded_from(result, expected, holes, seeds)

  is_possible = situation.survival > 0.0 and seeds >= situation.enough
  Outlook {
    odds: if is_possible { Percent.of_chance(expected.chance_of_enough) } else { :impossible },
    filled: Average.of_mean(expected.mean_filled, most: min(holes, seeds)),
    used: Average.of_mean(expected.mean_seeds_used, most: seeds),
  }
}

// The figures are the forecast's, to the nearest tenth of a percent, a hole or a seed.
spec fn is_rounded_from(shown: Outlook, worked_out: Forecast, holes: Int, seeds: Int) -> Bool {
  has_its_odds = match shown.odds {
    :impossible => true
    :about(tenths) => (F64(tenths) - 1000.0 * worked_out.chance_of_enough).abs() <= 0.5 + 1e-9
  }

  has_its_odds
    and average.is_nearest(shown.filled, worked_out.mean_filled, most: min(holes, seeds))
    and average.is_nearest(shown.used, worked_out.mean_seeds_used, most: seeds)
}
