// Compares the plans for a household, and chooses one.
import parallel
import ./average { Average }
import ./forecast
import ./percent { Percent }
import ./plans { Plan }
import ./quality { Quality }
import ./situation { Situation }

// A plan's forecast, rounded as it's shown, so that the choice can be checked against the table.
pub data Outlook { plan: Plan, odds: Percent, filled: Average, used: Average }

pub fn compare(situation: Situation) -> List<Outlook> {
  // If only late sprouts would survive, the advice is to wait, and these plans don't apply.
  require situation.survival > 0.0 or not situation.late().can_help()

  claim every row in result { row.plan.first.seeds + row.plan.held_back <= situation.jar }
  claim result.is_empty() == (situation.jar == 0)
  claim result.size == plans_to_compare(situation).size
  claim every index, plan in plans_to_compare(situation) {
    result[index] == with_best_limit(situation, plan)
  }

  claim every row in result { row.plan.first.holes == situation.holes }
  claim every row in result { row == outlook(situation, row.plan) }

  // Seed is never held back for a sowing that can't fill a gap, and no other plan is left out.
  claim if not situation.late().can_help() {
    every row in result { row.plan.held_back == 0 }
  }

  claim every plan in plans.candidates(situation.jar, situation.holes) {
    if plan.held_back == 0 or situation.late().can_help() {
      result.has(with_best_limit(situation, plan))
    }
  }

  // A household is told that it has no chance only if that's so.
  claim every row in result {
    (row.odds is :impossible) == (situation.jar < situation.enough or situation.survival == 0.0)
  }

  plans_to_compare(situation).map(plan => with_best_limit(situation, plan))
}

fn plans_to_compare(situation: Situation) -> List<Plan> {
  worth_trying(situation, plans.candidates(situation.jar, situation.holes))
}

// Leaves out the plans that hold seed back if no gap can be filled.
fn worth_trying(situation: Situation, take listed: List<Plan>) -> List<Plan> {
  if situation.late().can_help() { return listed }
  listed.filter(plan => plan.held_back == 0)
}

// Chooses a plan's limit for a gap by the same rule that chooses among the rows.
fn with_best_limit(situation: Situation, plan: Plan) -> Outlook {
  proved require plan.first.seeds + plan.held_back <= situation.jar
  claim plan.with_each_limit(situation.jar).has(result.plan)
  claim result == outlook(situation, result.plan)

  // No other limit shows better figures.
  claim every other in plan.with_each_limit(situation.jar) {
    not shows_better(outlook(situation, other), result)
  }

  // A limit is never higher than its figures call for.
  claim every other in plan.with_each_limit(situation.jar) {
    if other.gap_limit < result.plan.gap_limit { shows_better(result, outlook(situation, other)) }
  }

  outlooks =
    parallel.map(plan.with_each_limit(situation.jar), limited => outlook(situation, limited))
  outlooks[choose(outlooks)]
}

spec fn shows_better(row: Outlook, other: Outlook) -> Bool {
  is_better_for_the_field(row, other)
    or (is_as_good_for_the_field(row, other) and row.used.tenths < other.used.tenths)
}

spec fn is_better_for_the_field(row: Outlook, other: Outlook) -> Bool {
  if shows_poor_odds(row) and shows_poor_odds(other) {
    row.filled.tenths > other.filled.tenths
      or (row.filled == other.filled and row.odds.rank() > other.odds.rank())
  } else {
    row.odds.rank() > other.odds.rank()
  }
}

spec fn is_as_good_for_the_field(row: Outlook, other: Outlook) -> Bool {
  row.odds == other.odds and (row.filled == other.filled or not shows_poor_odds(row))
}

spec fn shows_poor_odds(row: Outlook) -> Bool { row.odds is :impossible | :about(0..=49) }

fn outlook(situation: Situation, plan: Plan) -> Outlook {
  claim result.plan == plan

  // The forecast is for this plan and this household, and never takes the test at face value.
  claim before forecast.forecast(sown, belief, survival, late, enough) {
    sown == plan
      and survival == situation.survival
      and late == situation.late()
      and enough == situation.enough
      and belief.sprouting == situation.cloth.sprouted + 1
      and belief.failing == situation.cloth.tested - situation.cloth.sprouted + 1
  }

  // The odds that are compared are the forecast's, to the nearest tenth of a percent.
  claim if result.odds is :about(tenths) {
    last forecast.forecast returned worked_out
      and (F64(tenths) - 1000.0 * worked_out.chance_of_enough).abs() <= 0.5 + 1e-9
  }

  // So are the averages that settle a tie, to the nearest tenth of a hole or a seed.
  claim last forecast.forecast returned worked_out
    and average.is_nearest(
      result.filled,
      worked_out.mean_filled,
      most: min(plan.first.holes, plan.seeds_needed()),
    )
    and average.is_nearest(result.used, worked_out.mean_seeds_used, most: plan.seeds_needed())

  quality = Quality.after(situation.cloth)
  expected =
    forecast.forecast(plan, quality, situation.survival, situation.late(), situation.enough)
  is_possible = situation.survival > 0.0 and plan.seeds_needed() >= situation.enough
  Outlook {
    plan,
    odds: if is_possible { Percent.of_chance(expected.chance_of_enough) } else { :impossible },
    filled: Average.of_mean(expected.mean_filled, most: min(plan.first.holes, plan.seeds_needed())),
    used: Average.of_mean(expected.mean_seeds_used, most: plan.seeds_needed()),
  }
}

// Odds below 5.0% aren't worth giving up holes for.
pub fn Outlook.has_poor_odds(self) -> Bool {
  claim result == shows_poor_odds(self)

  @odds.rank() < 50
}

// Returns the position of the best plan.
pub fn choose(rows: [Outlook]) -> Size {
  require not rows.is_empty()
  claim result < rows.size

  // Odds of 5.0% or more are never given up for worse ones.
  claim every row in rows {
    if row.odds is :about(theirs) and theirs >= 50 {
      rows[result].odds is :about(ours) and ours >= theirs
    }
  }

  // No holes are given up for poor odds.
  claim if shows_poor_odds(rows[result]) {
    every row in rows { rows[result].filled.tenths >= row.filled.tenths }
  }

  // Of plans that fill as many holes, none shows better odds.
  claim every row in rows {
    if row.filled == rows[result].filled { rows[result].odds.rank() >= row.odds.rank() }
  }

  // Where the odds and the holes can't tell plans apart, the least seed wins, and then the first.
  claim every index, row in rows {
    if is_as_good_for_the_field(row, rows[result]) {
      rows[result].used.tenths < row.used.tenths
        or (rows[result].used == row.used and result <= index)
    }
  }

  var best = 0
  for index, row in rows {
    if row.beats(rows[best]) { best = index }
  }

  best
}

fn Outlook.beats(self, other: Outlook) -> Bool {
  @does_better_than(other)
    or (not other.does_better_than(self) and @used.tenths < other.used.tenths)
}

// Compares the odds and the holes filled, and not the seed used.
fn Outlook.does_better_than(self, other: Outlook) -> Bool {
  if @has_poor_odds() and other.has_poor_odds() and @filled != other.filled {
    return @filled.tenths > other.filled.tenths
  }

  @odds.rank() > other.odds.rank()
}

// Returns the sowings outside the table that do better than the chosen plan.
pub fn better_sowings(situation: Situation, chosen: Outlook) -> List<Outlook> {
  claim every row in result { row.plan.first.seeds + row.plan.held_back <= situation.jar }
  claim every row in result { is_better_for_the_field(row, chosen) }
  claim every row in result { row == outlook(situation, row.plan) }
  claim every row in result {
    plans.alternatives(situation.jar, situation.holes).has(row.plan)
  }

  // No sowing that does better goes unmentioned, if it can fill a hole at all.
  claim every plan in plans.alternatives(situation.jar, situation.holes) {
    if plan.held_back == 0 or situation.late().can_help() {
      result.has(outlook(situation, plan))
        == is_better_for_the_field(outlook(situation, plan), chosen)
    }
  }

  tried = worth_trying(situation, plans.alternatives(situation.jar, situation.holes))
  parallel.map(tried, plan => outlook(situation, plan)).filter(row => row.does_better_than(chosen))
}

// Returns the row that a plan comes to if its gaps go unsown.
pub fn with_gaps_unsown(rows: [Outlook], plan: Plan) -> Outlook {
  claim result.plan.first == plan.first and result.plan.held_back == 0
  claim any row in rows { row == result }

  rows.first_where(row => row.plan.first == plan.first and row.plan.held_back == 0)
    else panic("each first sowing is also compared with nothing held back")
}

// Returns the lowest whole percent of late survival at which the chosen plan, with its own limit,
// would still be chosen over every row that holds nothing back.
pub fn break_even(situation: Situation, rows: [Outlook], chosen: Size) -> Int {
  require chosen < rows.size and rows[chosen].plan.held_back > 0
  claim 1 <= result <= 100
  claim still_wins(outlook(situation.at_late_percent(result), rows[chosen].plan), rows, chosen)
  claim result == 1
    or not still_wins(
      outlook(situation.at_late_percent(result - 1), rows[chosen].plan),
      rows,
      chosen,
    )

  // A higher late survival never lowers the odds or the holes filled, and uses the same seed. So
  // the range can be halved. At 0% the plan's row is left out.
  var loses_at = 0, wins_at = 101
  while wins_at - loses_at > 1 {
    percent = (loses_at + wins_at) / 2
    tried = outlook(situation.at_late_percent(percent), rows[chosen].plan)
    if tried.beats_holding_nothing(rows, chosen) { wins_at = percent } else { loses_at = percent }
  }

  if wins_at > 100 {
    panic("the chosen plan would also win if every late sprout survived")
  }

  wins_at
}

// With `tried` in this position, no row that holds nothing back does better, or ties from above it.
spec fn still_wins(tried: Outlook, rows: [Outlook], position: Int) -> Bool {
  every index, row in rows {
    if row.plan.held_back == 0 {
      shows_better(tried, row) or (position < index and not shows_better(row, tried))
    }
  }
}

fn Outlook.beats_holding_nothing(self, rows: [Outlook], position: Size) -> Bool {
  claim result == still_wins(self, rows, position)

  for index, row in rows {
    if row.plan.held_back > 0 { continue }
    is_ahead = if position < index { not row.beats(self) } else { @beats(row) }
    if not is_ahead { return false }
  }

  true
}
