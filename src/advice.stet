// Compares the plans for a household, and chooses one.
import parallel
import ./outlook { Outlook, Row }
import ./plans { Plan }
import ./ranking { shows_ahead_of_holding_nothing, shows_better, shows_better_ignoring_seed }
import ./situation { Situation }

pub fn compare(situation: Situation) -> List<Row> {
  // If only late sprouts would survive, the advice is to wait, and these plans don't apply.
  require situation.survival > 0.0 or not situation.late().can_help()

  claim every row in result { row.plan.first.seeds + row.plan.held_back <= situation.jar }
  claim result.is_empty() == (situation.jar == 0)
  claim result.size == plans_to_compare(situation).size
  claim every index, plan in plans_to_compare(situation) {
    result[index] == with_best_limit(situation, plan)
  }

  claim every row in result { row.plan.first.holes == situation.holes }
  claim every row in result { row == Row.of_plan(situation, row.plan) }

  // Seed is never held back for a sowing that can't fill a gap, and no other plan is left out.
  claim if not situation.late().can_help() {
    every row in result { row.plan.held_back == 0 }
  }

  claim every plan in plans.candidates(situation.jar, situation.holes) {
    if plan.held_back == 0 or situation.late().can_help() {
      result.has(with_best_limit(situation, plan))
    }
  }

  // A household is told that it has no chance only if that's so.
  claim every row in result {
    (row.outlook.odds is :impossible)
      == (situation.jar < situation.enough or situation.survival == 0.0)
  }

  plans_to_compare(situation).map(plan => with_best_limit(situation, plan))
}

fn plans_to_compare(situation: Situation) -> List<Plan> {
  worth_trying(situation, plans.candidates(situation.jar, situation.holes))
}

// Leaves out the plans that hold seed back if no gap can be filled.
fn worth_trying(situation: Situation, take listed: List<Plan>) -> List<Plan> {
  if situation.late().can_help() { return listed }
  listed.filter(plan => plan.held_back == 0)
}

// Chooses a plan's limit for a gap by the same rule that chooses among the rows.
fn with_best_limit(situation: Situation, plan: Plan) -> Row {
  proved require plan.first.seeds + plan.held_back <= situation.jar
  claim plan.with_each_limit(situation.jar).has(result.plan)
  claim result == Row.of_plan(situation, result.plan)

  // No other limit shows better figures.
  claim every other in plan.with_each_limit(situation.jar) {
    not shows_better(Outlook.of_plan(situation, other), result.outlook)
  }

  // A limit is never higher than its figures call for.
  claim every other in plan.with_each_limit(situation.jar) {
    if other.gap_limit < result.plan.gap_limit {
      shows_better(result.outlook, Outlook.of_plan(situation, other))
    }
  }

  rows =
    parallel.map(plan.with_each_limit(situation.jar), limited => Row.of_plan(situation, limited))
  rows[ranking.choose(rows)]
}

// Returns the sowings outside the table that do better than the chosen plan.
pub fn better_sowings(situation: Situation, chosen: Outlook) -> List<Row> {
  claim every row in result { row.plan.first.seeds + row.plan.held_back <= situation.jar }
  claim every row in result { shows_better_ignoring_seed(row.outlook, chosen) }
  claim every row in result { row == Row.of_plan(situation, row.plan) }
  claim every row in result {
    plans.alternatives(situation.jar, situation.holes).has(row.plan)
  }

  // No sowing that does better goes unmentioned, if it can fill a hole at all.
  claim every plan in plans.alternatives(situation.jar, situation.holes) {
    if plan.held_back == 0 or situation.late().can_help() {
      result.has(Row.of_plan(situation, plan))
        == shows_better_ignoring_seed(Outlook.of_plan(situation, plan), chosen)
    }
  }

  tried = worth_trying(situation, plans.alternatives(situation.jar, situation.holes))
  parallel
    .map(tried, plan => Row.of_plan(situation, plan))
    .filter(row => ranking.is_better_ignoring_seed(row.outlook, chosen))
}

// Returns the row that a plan comes to if its gaps go unsown.
pub fn with_gaps_unsown(rows: [Row], plan: Plan) -> Row {
  claim result.plan.first == plan.first and result.plan.held_back == 0
  claim any row in rows { row == result }

  rows.first_where(row => row.plan.first == plan.first and row.plan.held_back == 0)
    else panic("each first sowing is also compared with nothing held back")
}

// Returns the lowest whole percent of late survival at which the chosen plan, with its own limit,
// would still be chosen over every row that holds nothing back.
pub fn break_even(situation: Situation, rows: [Row], chosen: Size) -> Int {
  require chosen < rows.size and rows[chosen].plan.held_back > 0
  claim 1 <= result <= 100
  claim shows_ahead_of_holding_nothing(
    Outlook.of_plan(situation.at_late_percent(result), rows[chosen].plan),
    rows,
    chosen,
  )
  claim result == 1
    or not shows_ahead_of_holding_nothing(
      Outlook.of_plan(situation.at_late_percent(result - 1), rows[chosen].plan),
      rows,
      chosen,
    )

  // A higher late survival never lowers the odds or the holes filled, and uses the same seed. So
  // the range can be halved. At 0% the plan's row is left out.
  var loses_at = 0, wins_at = 101
  while wins_at - loses_at > 1 {
    percent = (loses_at + wins_at) / 2
    tried = Outlook.of_plan(situation.at_late_percent(percent), rows[chosen].plan)
    if ranking.is_ahead_of_holding_nothing(tried, rows, chosen) {
      wins_at = percent
    } else {
      loses_at = percent
    }
  }

  if wins_at > 100 {
    panic("the chosen plan would also win if every late sprout survived")
  }

  wins_at
}
