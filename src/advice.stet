// Finds the sowings that would do better than the chosen plan.
import parallel
import ./comparison { worth_trying }
import ./outlook { Outlook, Row }
import ./plans
import ./ranking { shows_better_ignoring_seed }
import ./situation { Situation }

// Returns the sowings outside the table that do better than the chosen plan.
pub fn better_sowings(situation: Situation, chosen: Outlook) -> List<Row> {
  claim every row in result { row.plan.first.seeds + row.plan.held_back <= situation.jar }
  claim every row in result { shows_better_ignoring_seed(row.outlook, chosen) }
  claim every row in result { row == Row.of_plan(situation, row.plan) }
  claim every row in result {
    plans.to_suggest(situation.jar, situation.holes).has(row.plan)
  }

  // No sowing that does better goes unmentioned, if it can fill a hole at all.
  claim every plan in plans.to_suggest(situation.jar, situation.holes) {
    if plan.held_back == 0 or situation.late().can_help() {
      result.has(Row.of_plan(situation, plan))
        == shows_better_ignoring_seed(Outlook.of_plan(situation, plan), chosen)
    }
  }

  tried = worth_trying(situation, plans.to_suggest(situation.jar, situation.holes))
  parallel
    .map(tried, plan => Row.of_plan(situation, plan))
    .filter(row => ranking.is_better_ignoring_seed(row.outlook, chosen))
}
