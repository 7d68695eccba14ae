// Forecasts, rounded as they're shown, so that every choice can be checked against the report.
import ./average { Average }
import ./forecast
import ./percent { Percent }
import ./plans { Plan }
import ./quality { Quality }
import ./situation { Situation }

// The odds of enough, the holes filled and the seed used.
pub data Outlook { odds: Percent, filled: Average, used: Average }

pub data Row { plan: Plan, outlook: Outlook }

pub fn Row.of_plan(situation: Situation, plan: Plan) -> Row {
  claim result.plan == plan and result.outlook == Outlook.of_plan(situation, plan)

  Row { plan, outlook: Outlook.of_plan(situation, plan) }
}

pub fn Outlook.of_plan(situation: Situation, plan: Plan) -> Outlook {
  // The forecast is for this plan and this household, and never takes the test at face value.
  claim before forecast.forecast(sown, belief, survival, late, enough) {
    sown == plan
      and survival == situation.survival
      and late == situation.late()
      and enough == situation.enough
      and belief.sprouting == situation.cloth.sprouted + 1
      and belief.failing == situation.cloth.tested - situation.cloth.sprouted + 1
  }

  // The odds that are compared are the forecast's, to the nearest tenth of a percent.
  claim if result.odds is :about(tenths) {
    last forecast.forecast returned worked_out
      and (F64(tenths) - 1000.0 * worked_out.chance_of_enough).abs() <= 0.5 + 1e-9
  }

  // So are the averages that settle a tie, to the nearest tenth of a hole or a seed.
  claim last forecast.forecast returned worked_out
    and average.is_nearest(
      result.filled,
      worked_out.mean_filled,
      most: min(plan.first.holes, plan.seeds_needed()),
    )
    and average.is_nearest(result.used, worked_out.mean_seeds_used, most: plan.seeds_needed())

  quality = Quality.after(situation.cloth)
  expected =
    forecast.forecast(plan, quality, situation.survival, situation.late(), situation.enough)
  is_possible = situation.survival > 0.0 and plan.seeds_needed() >= situation.enough
  Outlook {
    odds: if is_possible { Percent.of_chance(expected.chance_of_enough) } else { :impossible },
    filled: Average.of_mean(expected.mean_filled, most: min(plan.first.holes, plan.seeds_needed())),
    used: Average.of_mean(expected.mean_seeds_used, most: plan.seeds_needed()),
  }
}
