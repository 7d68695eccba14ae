// These tests go through a report from the top, and then take it as a whole. The checks that they
// call come last. suggestions.tests has the lines about sowings that would do better.
import ./comparison
import ./forecast
import ./reader {
  Figures, PrintedReport, PrintedRow, as_printed, is_suggestion, read_aloud, read_average,
  read_odds, read_report, read_suggestion,
}
import ./situation { of_twenty }

// The opening lines

test "survival reads as none or all only if it is" (drawn: Chance) {
  small = drawn * (0.1).powi(each(0, 6, 12, 18))
  survival = each(small, 1.0 - small)
  summary = field_summary(of_twenty(sprouted: 17, jar: 250, holes: 100, survival))
  expect summary.contains(" where 0% ") == (survival == 0.0)
  expect summary.contains(" where 100% ") == (survival == 1.0)
}

test "the range for the jar's rate has two different ends" (cloth: SproutTest) {
  // The range is narrowest when the seeds all did the same.
  sprouted = each(cloth.sprouted, 0, cloth.tested)
  summary = test_summary(SproutTest { ..cloth, sprouted }, :percentage)
  (_, range) = summary.cut_text(" is between ")
  (low, high) = (range else panic("the summary has a range")).trim_suffix(".").cut_text(" and ")
  expect high is some(odds) and read_odds(low) < read_odds(odds)
}

// The table

fn plan_names(jar: Size) -> Text {
  plans.for_the_table(jar, 10).map(plan => plan_name(plan)).join("; ")
}

test plan_names {
  1  => "1 in some, 0 in the rest"
  10 => "1"
  11 => "1; 1, then fill gaps; 2 in some, 1 in the rest"
  31 => "1; 1, then fill gaps; 2; 2, then fill gaps; 3; 3, then fill gaps"
}

test "a plan's name gives its limit for a gap, unless that's three" {
  expect plans.for_the_table(31, 10)[3].with_each_limit(31).map(plan => plan_name(plan)) == [
    "2, then fill gaps",
    "2, then up to 4 per gap",
    "2, then up to 5 per gap",
    "2, then up to 6 per gap",
  ]
}

test "each row has the figures of the limit in its name, and no other limit reads better" {
  (holes, survival) = (each(1, 4, 20), each(0.01, 0.1, 0.5, 0.95))
  for sprouted in [1, 12, 20] {
    for jar in 1..=9 * holes + 1 by holes / 4 + 1 {
      situation = of_twenty(sprouted, jar, holes, survival)
      rows = read_report(report(situation, :percentage)).rows
      listed = plans.for_the_table(jar, holes)
      expect rows.size == listed.size
      for index, plan in listed {
        if plan.held_back > 0 { expect_the_best_limit(rows[index], plan, situation) }
      }
    }
  }
}

// The closing lines

test "what's said of the holes that a plan fills is true before they're rounded" {
  set_time_limit(120s)
  (holes, survival) = (each(2, 6, 30), each(0.01, 0.05, 0.35))
  for sprouted in 0..=5 {
    for jar in 1..=6 * holes {
      situation = of_twenty(sprouted, jar, holes, survival)
      quality = Quality.after(situation.cloth)
      rows = comparison.compare(situation)
      filled = rows.map(row => {
        forecast.forecast(
          row.plan,
          quality,
          survival,
          situation.late(),
          situation.enough,
        ).mean_filled
      })

      ours = filled[ranking.choose(rows)]
      printed = report(situation, :percentage)
      if printed.contains("fills the most holes") {
        expect filled.all(theirs => theirs <= ours)
      } else if printed.contains("No plan here is likely") {
        expect filled.all(theirs => theirs < ours + 0.1)
        expect filled.count(theirs => theirs > ours - 0.1) > 1
      }
    }
  }
}

// The whole report

// The field is small, to keep this quick. Everything else may be any size that the options allow.
test "any situation gets a report, which never promises enough holes" (
  cloth: SproutTest,
  jar: Size,
  extra_holes: u8,
  spare_holes: u8,
  survival: Chance,
  late_survival: Chance?,
  late_chance: Chance?,
) {
  holes = 1 + Int(extra_holes)
  enough = max(holes - spare_holes, 1)
  situation = Situation { cloth, jar, holes, survival, enough, late_survival, late_chance }
  printed = report(situation, each(Wording.all))
  expect not printed.contains("10 in 10")

  // These lines give a chance that's an input, and no odds.
  inputs = ["Field:", "Late sprouts:", "Chance that the gaps can be sown:", "This plan beats"]
  for line in printed.lines().filter(line => not inputs.any(start => line.starts_with(start))) {
    expect not line.contains("100%") and not line.contains("100.0%")
  }
}

// The field and the jar are small, so that the odds are often far from both ends.
test "a report in ten is the usual one, with just three chances converted" (
  cloth: SproutTest,
  jar: u8,
  size: u8,
  spare_holes: u8,
  survival: Chance,
  late_survival: Chance?,
  late_chance: Chance?,
) {
  holes = 1 + Int(size) / 4
  enough = holes - Int(spare_holes) % holes
  situation = Situation { cloth, jar, holes, survival, enough, late_survival, late_chance }
  usual = report(situation, :percentage)
  expect report(situation, :in_ten) == usual.lines().map(line => read_aloud(line)).join("\n")
}

test "the steps and the closing odds are the marked row's, and use the whole jar" {
  expect_a_plan_to_follow(of_twenty(sprouted: 10, jar: 350, holes: 100, survival: 0.6))
  expect_a_plan_to_follow(of_twenty(sprouted: 10, jar: 101, holes: 100, survival: 0.5))
  expect_a_plan_to_follow(of_twenty(sprouted: 19, jar: 401, holes: 100, survival: 0.9))
  expect_a_plan_to_follow(of_twenty(sprouted: 10, jar: 3500, holes: 1200, survival: 0.6))
}

test "every jar for a small field gets a plan that can be followed" {
  holes = each(1, 2, 5)
  for jar in 1..=9 * holes + 2 {
    for sprouted in [0, 10, 20] {
      expect_a_plan_to_follow(of_twenty(sprouted, jar, holes, 0.9))
    }
  }
}

test "odds on both sides of 5.0% get a plan that can be followed" {
  usual = of_twenty(sprouted: 13, jar: each(25, 30, 45), holes: 10, survival: each(0.2, 0.35))
  for percent in 0..=100 by 5 {
    expect_a_plan_to_follow(Situation { ..usual, late_chance: F64(percent) / 100.0 })
  }
}

type Jar = Int where 1 <= it <= 3000  // The largest field here can take 2,304 seeds.

test "any test and any survival get a plan that can be followed" (
  cloth: SproutTest,
  jar: Jar,
  extra_holes: u8,
  spare_holes: u8,
  survival: Chance,
  late_survival: Chance?,
  late_chance: Chance?,
) {
  if survival == 0.0 { return }
  holes = 1 + Int(extra_holes)
  enough = max(holes - spare_holes, 1)
  expect_a_plan_to_follow(Situation {
    cloth,
    jar,
    holes,
    survival,
    enough,
    late_survival,
    late_chance,
  })
}

// Checks

fn expect_a_plan_to_follow(situation: Situation) {
  printed = read_report(report(situation, :percentage))
  expect_the_best_row(printed, situation)
  expect_true_closing_lines(printed, situation)
  expect_steps_to_follow(printed, situation)
}

fn expect_the_best_row(printed: PrintedReport, situation: Situation) {
  chosen = printed.marked_row().figures
  for row in printed.rows {
    if chosen.are_poor() {
      expect row.figures.are_poor()
      expect read_average(row.figures.filled) <= read_average(chosen.filled)
    } else {
      expect read_odds(row.figures.odds) <= read_odds(chosen.odds)
    }

    expect read_average(row.figures.filled) <= F64(min(situation.holes, situation.jar))
    expect read_average(row.used) <= F64(situation.jar)
  }
}

fn expect_true_closing_lines(printed: PrintedReport, situation: Situation) {
  (marked, closing) = (printed.marked_row(), printed.closing)
  odds = marked.figures.odds
  expect closing.starts_with(
    "Odds of at least {situation.enough.with_noun("filled hole")}: {odds}."
  )
  expect closing.contains("The jar has fewer seeds") == (situation.jar < situation.enough)
  expect closing.contains("No plan here is likely") == (marked.figures.are_poor() and odds != "0%")

  // A sowing that's said to do better does, and the jar has the seed for it.
  for line in closing.lines().filter(line => is_suggestion(line)) {
    suggestion = read_suggestion(line)
    expect suggestion.seeds <= situation.jar
    expect suggestion.figures.merit() > marked.figures.merit()
  }

  expect closing.contains("If the gaps go unsown") == (marked.held_back > 0)
  if marked.held_back == 0 { return }

  [unsown] = printed.rows.filter(row => row.sown == marked.sown and row.held_back == 0)
    else panic("just one other row has the same first sowing")
  [.., if_unsown, break_even] =
    closing.lines().filter(line => not is_suggestion(line)) else panic("two lines follow the odds")
  figures = "{unsown.figures.odds}, with {unsown.figures.filled} holes filled"
  expect if_unsown == "If the gaps go unsown, the odds are {figures} on average."
  expect break_even.starts_with("This plan beats holding nothing back as long as at least ")
}

fn expect_steps_to_follow(printed: PrintedReport, situation: Situation) {
  (marked, steps) = (printed.marked_row(), printed.steps)
  expect steps.sown == marked.sown and steps.held_back == marked.held_back
  expect steps.sown + steps.held_back + steps.spare == situation.jar
  expect steps.holes == situation.holes
  expect steps.gap_lines.is_empty() == (steps.held_back == 0)
  if steps.held_back == 0 { return }

  // The odds count on all that was held back, up to the limit in the row's name.
  limit = marked.gap_limit()
  expect steps.held_back == min(situation.jar - steps.sown, limit * situation.holes)
  for gaps in 1..=situation.holes {
    expect steps.sown_in_gaps(gaps) == min(steps.held_back, limit * gaps)
  }
}

fn expect_the_best_limit(row: PrintedRow, listed: Plan, situation: Situation) {
  for plan in listed.with_each_limit(situation.jar) {
    rival = with_figures_of(plan, row, situation)
    expect read_odds(rival.figures.odds) <= read_odds(row.figures.odds)
    if plan.gap_limit < row.gap_limit() {
      expect rival.merit() < row.merit()
    } else if plan.gap_limit > row.gap_limit() {
      expect rival.merit() <= row.merit()
    } else {
      expect rival == row
    }
  }
}

// Returns the row as it would be with this plan's numbers, straight from its forecast.
fn with_figures_of(plan: Plan, row: PrintedRow, situation: Situation) -> PrintedRow {
  quality = Quality.after(situation.cloth)
  expected =
    forecast.forecast(plan, quality, situation.survival, situation.late(), situation.enough)
  odds = Percent.of_chance(expected.chance_of_enough).text()
  PrintedRow {
    ..row,
    sown: plan.first.seeds,
    held_back: plan.held_back,
    figures: Figures { odds, filled: as_printed(expected.mean_filled) },
    used: as_printed(expected.mean_seeds_used),
  }
}
