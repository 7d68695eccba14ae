// Words the advice, for an adviser to read out or hand over.
import unicode
import ./advice { Recommendation }
import ./binomial { Chance }
import ./instructions
import ./outlook { Row }
import ./percent { Percent, Wording }
import ./plans { Plan }
import ./quality { Quality, SproutTest }
import ./ranking
import ./situation { Situation }
import ./suggestions { Suggestion }

// The wording is for the three chances that are read aloud. The rest keep their percentages.
pub fn report(situation: Situation, wording: Wording) -> Text {
  claim result.ends_with(advice_for(situation, wording))

  [
    test_summary(situation.cloth, wording),
    field_summary(situation),
    advice_for(situation, wording),
  ].join("\n\n")
}

fn test_summary(cloth: SproutTest, wording: Wording) -> Text {
  quality = Quality.after(cloth)
  mean = Percent.of_chance(quality.mean()).worded(wording)
  low = Percent.of_chance(quality.quantile(0.05)).text()
  high = Percent.of_chance(quality.quantile(0.95)).text()
  """
    Test: {cloth.sprouted.with_commas()} of {cloth.tested.with_noun("seed")} sprouted.
    The chance that a seed from the jar sprouts is {mean}.
    Nine times in ten, the jar's true rate is between {low} and {high}.
    """
}

fn field_summary(situation: Situation) -> Text {
  survival = entered_text(situation.survival)
  var field = "Field: {situation.holes.with_noun("hole")}, where {survival} of sprouts survive."
  if situation.late_survival is some(late) {
    field.add("\nLate sprouts: {entered_text(late)} survive.")
  }

  if situation.late_chance is some(chance) {
    field.add("\nChance that the gaps can be sown: {entered_text(chance)}.")
  }

  """
    {field}
    Jar: {situation.jar.with_noun("seed")}.
    Enough: {situation.enough.with_noun("filled hole")}.
    """
}

// Ten places are enough to repeat what was typed, without the error of making it a float.
fn entered_text(chance: Chance) -> Text {
  if 0.0 < chance < 1e-12 { return "under 0.0000000001%" }
  if 1.0 - 1e-12 < chance < 1.0 { return "over 99.9999999999%" }
  "{(chance.abs() * 100.0).to_fixed(10).without_trailing_zeros()}%"
}

fn advice_for(situation: Situation, wording: Wording) -> Text {
  // The mark, the steps and the closing odds all belong to the plan that was chosen. The table and
  // the steps don't depend on the wording.
  claim if situation.jar > 0 and situation.survival > 0.0 {
    advised = advice.recommend(situation)
    table = table_text(advised.rows, advised.chosen)
    steps = instructions.text(advised.rows[advised.chosen].plan, situation.jar)
    closing = closing_lines(advised, situation.enough, wording).join("\n")
    result == table + "\n\n" + steps + "\n\n" + closing
  }

  match advice.advise(situation) {
    :follow(recommendation) => [
      table_text(recommendation.rows, recommendation.chosen),
      instructions.text(recommendation.chosen_row().plan, situation.jar),
      closing_lines(recommendation, situation.enough, wording).join("\n"),
    ].join("\n\n")
    :nothing_to_sow => "The jar is empty, so there's nothing to sow."
    :wait => "No sprout from the first sowing would survive, so wait and sow later."
    :keep_the_seed => "No sprout would survive, so keep the seed in the jar."
  }
}

fn closing_lines(recommendation: Recommendation, enough: Int, wording: Wording) -> List<Text> {
  // Each line is printed once, and nothing else is.
  claim result
    == verdict_lines(recommendation, enough, wording)
      + risk_lines(recommendation, wording)
      + recommendation.suggestions.map(suggestion => suggestion_line(suggestion))

  verdict_lines(recommendation, enough, wording)
    + risk_lines(recommendation, wording)
    + recommendation.suggestions.map(suggestion => suggestion_line(suggestion))
}

fn verdict_lines(recommendation: Recommendation, enough: Int, wording: Wording) -> List<Text> {
  spec chance = recommendation.rows[recommendation.chosen].outlook.odds.worded(wording)
  claim result.first() is some(line)
    and line.starts_with("Odds of at least {enough.with_noun("filled hole")}: {chance}.")

  chosen = recommendation.chosen_row().outlook
  odds = "Odds of at least {enough.with_noun("filled hole")}: {chosen.odds.worded(wording)}."
  if chosen.odds is :impossible { return ["{odds} The jar has fewer seeds than that."] }
  if not ranking.has_poor_odds(chosen) { return [odds] }

  // A plan that shows the same average may fill slightly more.
  unlikely = "No plan here is likely to reach that"
  if recommendation.rows.count(row => row.outlook.filled == chosen.filled) > 1 {
    [odds, "{unlikely}, and none fills noticeably more holes than this one."]
  } else {
    [odds, "{unlikely}, so this is the one that fills the most holes."]
  }
}

fn risk_lines(recommendation: Recommendation, wording: Wording) -> List<Text> {
  claim result.size == if recommendation.risk is none { 0 } else { 2 }
  claim if recommendation.risk is some(found) {
    chance = found.if_unsown.odds.worded(wording)
    holes = found.if_unsown.filled.text()
    result[0].starts_with("If the gaps go unsown, the odds are {chance}, with {holes} ")
      and result[1].ends_with(" at least {found.break_even}% of late sprouts survive.")
  }

  risk = recommendation.risk else return []
  (odds, filled) = (risk.if_unsown.odds.worded(wording), risk.if_unsown.filled.text())
  percent = risk.break_even
  [
    "If the gaps go unsown, the odds are {odds}, with {filled} holes filled on average.",
    "This plan beats holding nothing back as long as at least {percent}% of late sprouts survive.",
  ]
}

// The odds are worded as in the table, since they're for the adviser to weigh against it.
fn suggestion_line(suggestion: Suggestion) -> Text {
  claim match suggestion.sowing.timing {
    :now => result.starts_with("Sowing {suggestion.sowing.seeds.with_noun("seed")} now, ")
    :later =>
      result.starts_with("Waiting to sow {suggestion.sowing.seeds.with_noun("seed")} later, ")
  }

  spec shown = suggestion.outlook
  claim result.ends_with(
    " odds of {shown.odds.text()}, with {shown.filled.text()} holes filled on average."
  )

  seeds = suggestion.sowing.seeds.with_noun("seed")
  action = match suggestion.sowing.timing {
    :now => "Sowing {seeds} now"
    :later => "Waiting to sow {seeds} later"
  }

  (odds, filled) = (suggestion.outlook.odds.text(), suggestion.outlook.filled.text())
  figures = "odds of {odds}, with {filled} holes filled"
  "{action}, spread evenly, would do better: {figures} on average."
}

fn table_text(rows: [Row], chosen: Size) -> Text {
  // Below its two lines of headings, the table has every plan, and only the chosen one is marked.
  claim before unicode.format_table(lines, _) {
    lines.size == 2 + rows.size
      and every index, row in rows { lines[2 + index] == row_cells(row, index == chosen) }
  }

  var cells: List<List<Text>> = [
    ["", "", "Sown", "Held", "Odds of", "Average", "Average"],
    ["", "Seeds in each hole", "first", "back", "enough", "holes filled", "seed used"],
  ]

  for index, row in rows { cells.push(row_cells(row, is_marked: index == chosen)) }
  unicode.format_table(cells, [:left, :left, :right, :right, :right, :right, :right]).trim_end()
}

fn row_cells(row: Row, is_marked: Bool) -> List<Text> {
  claim result.size == 7
    and (result[0] == ">") == is_marked
    and result[4] == row.outlook.odds.text()
  claim result[2] == row.plan.first.seeds.with_commas()
  claim result[3] == row.plan.held_back.with_commas()
  claim result[1] == plan_name(row.plan)
  claim result[5] == row.outlook.filled.text()
  claim result[6] == row.outlook.used.text()

  [
    if is_marked { ">" } else { "" },
    plan_name(row.plan),
    row.plan.first.seeds.with_commas(),
    row.plan.held_back.with_commas(),
    row.outlook.odds.text(),
    row.outlook.filled.text(),
    row.outlook.used.text(),
  ]
}

fn plan_name(plan: Plan) -> Text {
  // A plan that fills gaps is named for its own limit.
  claim if plan.held_back > 0 {
    result.ends_with(
      if plan.gap_limit == 3 { ", then fill gaps" } else { ", then up to {plan.gap_limit} per gap" }
    )
  }

  (lighter, heavier) = plan.first.groups()
  if heavier.holes > 0 {
    return "{heavier.seeds_each} in some, {lighter.seeds_each} in the rest"
  }

  if plan.held_back == 0 { return "{lighter.seeds_each}" }
  if plan.gap_limit == plans.usual_gap_limit { return "{lighter.seeds_each}, then fill gaps" }
  "{lighter.seeds_each}, then up to {plan.gap_limit} per gap"
}
