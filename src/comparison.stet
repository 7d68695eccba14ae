// The table: a row for each plan that's worth trying, with its best limit for a gap.
import parallel
import ./outlook { Outlook, Row }
import ./plans { Plan }
import ./ranking { shows_better }
import ./situation { Situation }

pub fn compare(situation: Situation) -> List<Row> {
  // If only late sprouts would survive, the advice is to wait, and these plans don't apply.
  require situation.survival > 0.0 or not situation.late().can_help()

  claim every row in result { row.plan.first.seeds + row.plan.held_back <= situation.jar }
  claim result.is_empty() == (situation.jar == 0)
  claim result.size == plans_to_compare(situation).size
  claim every index, plan in plans_to_compare(situation) {
    result[index] == with_best_limit(situation, plan)
  }

  claim every row in result { row.plan.first.holes == situation.holes }
  claim every row in result { row == Row.of_plan(situation, row.plan) }

  // Seed is never held back for a sowing that can't fill a gap, and no other plan is left out.
  claim if not situation.late().can_help() {
    every row in result { row.plan.held_back == 0 }
  }

  claim every plan in plans.for_the_table(situation.jar, situation.holes) {
    if plan.held_back == 0 or situation.late().can_help() {
      result.has(with_best_limit(situation, plan))
    }
  }

  // A household is told that it has no chance only if that's so.
  claim every row in result {
    (row.outlook.odds is :impossible)
      == (situation.jar < situation.enough or situation.survival == 0.0)
  }

  plans_to_compare(situation).map(plan => with_best_limit(situation, plan))
}

// Leaves out the plans that hold seed back if no gap can be filled.
fn plans_to_compare(situation: Situation) -> List<Plan> {
  listed = plans.for_the_table(situation.jar, situation.holes)
  if situation.late().can_help() { return listed }
  listed.filter(plan => plan.held_back == 0)
}

// Chooses a plan's limit for a gap by the same rule that chooses among the rows.
fn with_best_limit(situation: Situation, plan: Plan) -> Row {
  proved require plan.first.seeds + plan.held_back <= situation.jar
  claim plan.with_each_limit(situation.jar).has(result.plan)
  claim result == Row.of_plan(situation, result.plan)

  // No other limit shows better figures.
  claim every other in plan.with_each_limit(situation.jar) {
    not shows_better(Outlook.of_plan(situation, other), result.outlook)
  }

  // A limit is never higher than its figures call for.
  claim every other in plan.with_each_limit(situation.jar) {
    if other.gap_limit < result.plan.gap_limit {
      shows_better(result.outlook, Outlook.of_plan(situation, other))
    }
  }

  rows =
    parallel.map(plan.with_each_limit(situation.jar), limited => Row.of_plan(situation, limited))
  rows[ranking.choose(rows)]
}
