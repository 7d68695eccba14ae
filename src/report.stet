// Words the advice, for an adviser to read out or hand over.
import unicode
import ./binomial { Chance }
import ./comparison
import ./instructions
import ./outlook { Row }
import ./percent { Percent, Wording }
import ./plans { Plan }
import ./quality { Quality, SproutTest }
import ./ranking
import ./risk
import ./situation { Situation }
import ./suggestions { Suggestion }

// The wording is for the three chances that are read aloud. The rest keep their percentages.
pub fn report(situation: Situation, wording: Wording) -> Text {
  claim result.ends_with(advice_for(situation, wording))

  [
    test_summary(situation.cloth, wording),
    field_summary(situation),
    advice_for(situation, wording),
  ].join("\n\n")
}

fn test_summary(cloth: SproutTest, wording: Wording) -> Text {
  quality = Quality.after(cloth)
  mean = Percent.of_chance(quality.mean()).worded(wording)
  low = Percent.of_chance(quality.quantile(0.05)).text()
  high = Percent.of_chance(quality.quantile(0.95)).text()
  """
    Test: {cloth.sprouted.with_commas()} of {cloth.tested.with_noun("seed")} sprouted.
    The chance that a seed from the jar sprouts is {mean}.
    Nine times in ten, the jar's true rate is between {low} and {high}.
    """
}

fn field_summary(situation: Situation) -> Text {
  survival = entered_text(situation.survival)
  var field = "Field: {situation.holes.with_noun("hole")}, where {survival} of sprouts survive."
  if situation.late_survival is some(late) {
    field.add("\nLate sprouts: {entered_text(late)} survive.")
  }

  if situation.late_chance is some(chance) {
    field.add("\nChance that the gaps can be sown: {entered_text(chance)}.")
  }

  """
    {field}
    Jar: {situation.jar.with_noun("seed")}.
    Enough: {situation.enough.with_noun("filled hole")}.
    """
}

// Ten places are enough to repeat what was typed, without the error of making it a float.
fn entered_text(chance: Chance) -> Text {
  if 0.0 < chance < 1e-12 { return "under 0.0000000001%" }
  if 1.0 - 1e-12 < chance < 1.0 { return "over 99.9999999999%" }
  "{(chance.abs() * 100.0).to_fixed(10).without_trailing_zeros()}%"
}

fn advice_for(situation: Situation, wording: Wording) -> Text {
  // The mark, the steps and the closing odds all belong to the plan that was chosen. The table and
  // the steps don't depend on the wording.
  claim if situation.jar > 0 and situation.survival > 0.0 {
    all = comparison.compare(situation)
    best = ranking.choose(all)
    instructed = instructions.text(all[best].plan, situation.jar)
    closing = verdict(all[best], all, situation.enough, wording)
      + risks(situation, all, best, wording)
      + suggestion_lines(situation, all[best])
    result == table_text(all, best) + "\n\n" + instructed + "\n\n" + closing
  }

  if situation.jar == 0 { return "The jar is empty, so there's nothing to sow." }
  if situation.survival == 0.0 {
    if situation.late().can_help() {
      return "No sprout from the first sowing would survive, so wait and sow later."
    }

    return "No sprout would survive, so keep the seed in the jar."
  }

  rows = comparison.compare(situation)
  chosen = ranking.choose(rows)
  steps = instructions.text(rows[chosen].plan, situation.jar)
  ending = verdict(rows[chosen], rows, situation.enough, wording)
    + risks(situation, rows, chosen, wording)
    + suggestion_lines(situation, rows[chosen])
  [table_text(rows, chosen), steps, ending].join("\n\n")
}

fn verdict(row: Row, rows: [Row], enough: Int, wording: Wording) -> Text {
  claim result.starts_with(
    "Odds of at least {enough.with_noun("filled hole")}: {row.outlook.odds.worded(wording)}."
  )

  odds = "Odds of at least {enough.with_noun("filled hole")}: {row.outlook.odds.worded(wording)}."
  if row.outlook.odds is :impossible { return "{odds} The jar has fewer seeds than that." }
  if not ranking.has_poor_odds(row.outlook) { return odds }

  // A plan that shows the same average may fill slightly more.
  unlikely = "{odds}\nNo plan here is likely to reach that"
  if rows.count(other => other.outlook.filled == row.outlook.filled) > 1 {
    "{unlikely}, and none fills noticeably more holes than this one."
  } else {
    "{unlikely}, so this is the one that fills the most holes."
  }
}

// Returns the lines that follow the verdict if the chosen plan holds seed back.
fn risks(situation: Situation, rows: [Row], chosen: Size, wording: Wording) -> Text {
  require chosen < rows.size
  claim result.is_empty() == (rows[chosen].plan.held_back == 0)
  claim if rows[chosen].plan.held_back > 0 {
    row = risk.with_gaps_unsown(rows, rows[chosen].plan)
    chance = row.outlook.odds.worded(wording)
    holes = row.outlook.filled.text()
    lowest = risk.break_even(situation, rows, chosen)
    result.starts_with("\nIf the gaps go unsown, the odds are {chance}, with {holes} ")
      and result.ends_with(" at least {lowest}% of late sprouts survive.")
  }

  if rows[chosen].plan.held_back == 0 { return "" }

  unsown = risk.with_gaps_unsown(rows, rows[chosen].plan)
  (odds, filled) = (unsown.outlook.odds.worded(wording), unsown.outlook.filled.text())
  percent = risk.break_even(situation, rows, chosen)
  """

    If the gaps go unsown, the odds are {odds}, with {filled} holes filled on average.
    This plan beats holding nothing back as long as at least {percent}% of late sprouts survive.
    """
}

// Returns the report's last lines, one for each sowing that does better than the chosen plan.
fn suggestion_lines(situation: Situation, chosen: Row) -> Text {
  // Each is printed once, and nothing else is.
  claim result
    == suggestions.better_than(situation, chosen.outlook)
      .map(found => suggestion_line(found))
      .join("")

  suggestions.better_than(situation, chosen.outlook).map(found => suggestion_line(found)).join("")
}

// The odds are worded as in the table, since they're for the adviser to weigh against it.
fn suggestion_line(suggestion: Suggestion) -> Text {
  claim match suggestion.sowing.timing {
    :now => result.starts_with("\nSowing {suggestion.sowing.seeds.with_noun("seed")} now, ")
    :later =>
      result.starts_with("\nWaiting to sow {suggestion.sowing.seeds.with_noun("seed")} later, ")
  }

  spec shown = suggestion.outlook
  claim result.ends_with(
    " odds of {shown.odds.text()}, with {shown.filled.text()} holes filled on average."
  )

  seeds = suggestion.sowing.seeds.with_noun("seed")
  action = match suggestion.sowing.timing {
    :now => "Sowing {seeds} now"
    :later => "Waiting to sow {seeds} later"
  }

  (odds, filled) = (suggestion.outlook.odds.text(), suggestion.outlook.filled.text())
  figures = "odds of {odds}, with {filled} holes filled"
  "\n{action}, spread evenly, would do better: {figures} on average."
}

fn table_text(rows: [Row], chosen: Size) -> Text {
  // Below its two lines of headings, the table has every plan, and only the chosen one is marked.
  claim before unicode.format_table(lines, _) {
    lines.size == 2 + rows.size
      and every index, row in rows { lines[2 + index] == row_cells(row, index == chosen) }
  }

  var cells: List<List<Text>> = [
    ["", "", "Sown", "Held", "Odds of", "Average", "Average"],
    ["", "Seeds in each hole", "first", "back", "enough", "holes filled", "seed used"],
  ]

  for index, row in rows { cells.push(row_cells(row, is_marked: index == chosen)) }
  unicode.format_table(cells, [:left, :left, :right, :right, :right, :right, :right]).trim_end()
}

fn row_cells(row: Row, is_marked: Bool) -> List<Text> {
  claim result.size == 7
    and (result[0] == ">") == is_marked
    and result[4] == row.outlook.odds.text()
  claim result[2] == row.plan.first.seeds.with_commas()
  claim result[3] == row.plan.held_back.with_commas()
  claim result[1] == plan_name(row.plan)
  claim result[5] == row.outlook.filled.text()
  claim result[6] == row.outlook.used.text()

  [
    if is_marked { ">" } else { "" },
    plan_name(row.plan),
    row.plan.first.seeds.with_commas(),
    row.plan.held_back.with_commas(),
    row.outlook.odds.text(),
    row.outlook.filled.text(),
    row.outlook.used.text(),
  ]
}

fn plan_name(plan: Plan) -> Text {
  // A plan that fills gaps is named for its own limit.
  claim if plan.held_back > 0 {
    result.ends_with(
      if plan.gap_limit == 3 { ", then fill gaps" } else { ", then up to {plan.gap_limit} per gap" }
    )
  }

  (lighter, heavier) = plan.first.groups()
  if heavier.holes > 0 {
    return "{heavier.seeds_each} in some, {lighter.seeds_each} in the rest"
  }

  if plan.held_back == 0 { return "{lighter.seeds_each}" }
  if plan.gap_limit == plans.usual_gap_limit { return "{lighter.seeds_each}, then fill gaps" }
  "{lighter.seeds_each}, then up to {plan.gap_limit} per gap"
}
