// What a plan risks by holding seed back, if the later sowing does badly or doesn't happen.
import ./outlook { Outlook, Row }
import ./plans { Plan }
import ./ranking { shows_ahead_of_holding_nothing }
import ./situation { Situation }

const full_survival = 100  // This is in percent.

// `break_even` is a late survival, in whole percent.
pub data Risk { if_unsown: Outlook, break_even: Int }

// Returns none if the chosen plan holds nothing back.
pub fn of_holding_back(situation: Situation, rows: [Row], chosen: Size) -> Risk? {
  require chosen < rows.size
  claim (result is none) == (rows[chosen].plan.held_back == 0)
  claim if result is some(risk) {
    risk.if_unsown == with_gaps_unsown(rows, rows[chosen].plan).outlook
      and risk.break_even == break_even(situation, rows, chosen)
  }

  if rows[chosen].plan.held_back == 0 { return none }
  Risk {
    if_unsown: with_gaps_unsown(rows, rows[chosen].plan).outlook,
    break_even: break_even(situation, rows, chosen),
  }
}

// Returns the row that a plan comes to if its gaps go unsown.
fn with_gaps_unsown(rows: [Row], plan: Plan) -> Row {
  claim result.plan.first == plan.first and result.plan.held_back == 0
  claim any row in rows { row == result }

  rows.first_where(row => row.plan.first == plan.first and row.plan.held_back == 0)
    else panic("each first sowing is also compared with nothing held back")
}

// Returns the lowest whole percent of late survival at which the chosen plan, with its own limit,
// would still be chosen over every row that holds nothing back.
fn break_even(situation: Situation, rows: [Row], chosen: Size) -> Int {
  require chosen < rows.size and rows[chosen].plan.held_back > 0
  claim 1 <= result <= 100
  claim shows_ahead_of_holding_nothing(
    Outlook.of_plan(situation.at_late_percent(result), rows[chosen].plan),
    rows,
    chosen,
  )
  claim result == 1
    or not shows_ahead_of_holding_nothing(
      Outlook.of_plan(situation.at_late_percent(result - 1), rows[chosen].plan),
      rows,
      chosen,
    )

  // A higher late survival never lowers the odds or the holes filled, and uses the same seed. So
  // the range can be halved. Neither starting end is tried. At 0% the plan's row is left out, and
  // the top starts just past 100%, so that 100% has to be tried like any other percent.
  var loses_at = 0, wins_at = full_survival + 1
  while wins_at - loses_at > 1 {
    percent = (loses_at + wins_at) / 2
    tried = Outlook.of_plan(situation.at_late_percent(percent), rows[chosen].plan)
    if ranking.is_ahead_of_holding_nothing(tried, rows, chosen) {
      wins_at = percent
    } else {
      loses_at = percent
    }
  }

  if wins_at > full_survival {
    panic("the chosen plan would also win if every late sprout survived")
  }

  wins_at
}
