import ./binomial
import ./comparison
import ./forecast
import ./hole_model
import ./plans
import ./situation { of_twenty }

// The field is small, to keep this quick. Everything else may be any size that the options allow.
test "any situation gets a report, which never promises enough holes" (
  cloth: SproutTest,
  jar: Size,
  extra_holes: u8,
  spare_holes: u8,
  survival: binomial.Chance,
  late_survival: binomial.Chance?,
  late_chance: binomial.Chance?,
) {
  holes = 1 + Int(extra_holes)
  enough = max(holes - spare_holes, 1)
  situation = Situation { cloth, jar, holes, survival, enough, late_survival, late_chance }
  printed = report(situation, each(Wording.all))
  expect not printed.contains("10 in 10")

  // These lines give a chance that's an input, and no odds.
  inputs = ["Field:", "Late sprouts:", "Chance that the gaps can be sown:", "This plan beats"]
  for line in printed.lines().filter(line => not inputs.any(start => line.starts_with(start))) {
    expect not line.contains("100%") and not line.contains("100.0%")
  }
}

test "survival reads as none or all only if it is" (drawn: binomial.Chance) {
  small = drawn * (0.1).powi(each(0, 6, 12, 18))
  survival = each(small, 1.0 - small)
  summary = field_summary(of_twenty(sprouted: 17, jar: 250, holes: 100, survival))
  expect summary.contains(" where 0% ") == (survival == 0.0)
  expect summary.contains(" where 100% ") == (survival == 1.0)
}

test "the range for the jar's rate has two different ends" (cloth: SproutTest) {
  // The range is narrowest when the seeds all did the same.
  sprouted = each(cloth.sprouted, 0, cloth.tested)
  summary = test_summary(SproutTest { ..cloth, sprouted }, :percentage)
  (_, range) = summary.cut_text(" is between ")
  (low, high) = (range else panic("the summary has a range")).trim_suffix(".").cut_text(" and ")
  expect high is some(odds) and read_odds(low) < read_odds(odds)
}

fn plan_names(jar: Size) -> Text {
  plans.for_the_table(jar, 10).map(plan => plan_name(plan)).join("; ")
}

test plan_names {
  1  => "1 in some, 0 in the rest"
  10 => "1"
  11 => "1; 1, then fill gaps; 2 in some, 1 in the rest"
  31 => "1; 1, then fill gaps; 2; 2, then fill gaps; 3; 3, then fill gaps"
}

test "a plan's name gives its limit for a gap, unless that's three" {
  expect plans.for_the_table(31, 10)[3].with_each_limit(31).map(plan => plan_name(plan)) == [
    "2, then fill gaps",
    "2, then up to 4 per gap",
    "2, then up to 5 per gap",
    "2, then up to 6 per gap",
  ]
}

// What follows reads a report as a household would, from its words alone.

// Returns the whole numbers in some words, so that "1 to 1,200 gaps" gives 1 and 1200.
fn numbers_in(words: Str) -> List<Int> {
  words.words().filter_map(word => word.replace(",", "").to_int())
}

// Returns a table's cells, which are at least two spaces apart.
fn cells_in(line: Str) -> List<Text> {
  line.split_text("  ").filter(cell => not cell.is_blank()).map(cell => "{cell.trim()}")
}

// Returns a number that's higher for odds that read as better.
fn read_odds(odds: Str) -> F64 {
  match odds {
    "0%" => 0.0
    "under 0.1%" => 0.01
    "over 99.9%" => 99.99
    else => odds.trim_suffix("%").to_float() else panic("these aren't odds")
  }
}

fn read_average(average: Str) -> F64 {
  average.replace(",", "").to_float() else panic("this isn't a number")
}

// Returns the limit for a gap, from the name of a row that fills gaps.
fn read_limit(name: Str) -> Int {
  if name.ends_with(", then fill gaps") { 3 } else { numbers_in(name)[1] }
}

data Reading {
  sown: Int = 0,
  holes: Int = 0,
  held_back: Int = 0,
  spare: Int = 0,
  gap_lines: List<List<Text>> = [],
}

fn read_steps(steps: Str) -> Reading {
  var reading = Reading {}
  for line in steps.lines()[1..] {
    numbers = numbers_in(line)
    if line.starts_with("- Sow ") {
      reading.sown += numbers[0] * numbers[1]
      reading.holes += numbers[1]
    } else if line.starts_with("- Leave ") {
      reading.holes += numbers[0]
    } else if line.starts_with("- Hold back ") {
      reading.held_back += numbers[0]
    } else if line.ends_with(" to spare.") {
      reading.spare += numbers[0]
    } else if not line.starts_with("- Once the seedlings are established") {
      reading.gap_lines.push(cells_in(line))
    }
  }

  reading
}

// Returns the seeds that each gap gets outright, and the most that it gets if the seed lasts.
table read_gap_step(step: Str) -> (Int, Int) {
  "6 seeds in each"                     => (6, 6)
  "5 seeds in each, then a sixth while the seed lasts" => (5, 6)
  "5 seeds in each"                     => (5, 5)
  "4 seeds in each, then a fifth while the seed lasts" => (4, 5)
  "4 seeds in each"                     => (4, 4)
  "3 seeds in each, then a fourth while the seed lasts" => (3, 4)
  "3 seeds in each"                     => (3, 3)
  "2 seeds in each, then a third while the seed lasts" => (2, 3)
  "2 seeds in each"                     => (2, 2)
  "1 seed in each, then a second while the seed lasts" => (1, 2)
  "1 seed in each"                      => (1, 1)
  "1 seed in each while the seed lasts" => (0, 1)
  else                                  => panic("the household doesn't know this step")
}

// Returns the fewest and the most gaps that a line is for.
fn read_gap_range(range: Str) -> (Int, Int) {
  ends = numbers_in(range)
  (ends[0], ends[ends.size - 1])
}

// Returns the seed that goes into the gaps, which is more than was held back if the line asks it.
fn Reading.sown_in_gaps(self, gaps: Int) -> Int {
  matching = @gap_lines.filter(line => {
    (fewest, most) = read_gap_range(line[0])
    fewest <= gaps <= most
  })

  [line] = matching else panic("just one line should have this number of gaps")
  (outright, if_it_lasts) = read_gap_step(line[1])
  max(outright * gaps, min(if_it_lasts * gaps, @held_back))
}

test "a line offers a further seed just when some number of its gaps would get one" {
  holes = each(1..13)
  for jar in 1..=9 * holes + 1 {
    for plan in plans.for_the_table(jar, holes).flat_map(plan => plan.with_each_limit(jar)) {
      for line in read_steps(instructions.text(plan, jar)).gap_lines {
        (fewest, most) = read_gap_range(line[0])
        (outright, if_it_lasts) = read_gap_step(line[1])
        var gets_one = false
        for gaps in fewest..=most {
          if plan.refill(gaps).seeds > outright * gaps { gets_one = true }
        }

        expect (if_it_lasts > outright) == gets_one
      }
    }
  }
}

fn is_suggestion(line: Str) -> Bool { line.contains(" would do better: ") }

// Returns a suggested sowing's seeds, its odds and its holes filled.
fn read_suggestion(line: Str) -> (Int, Text, Text) {
  (_, some(rest)) = line.cut_text(": odds of ") else panic("a suggestion has odds")
  (odds, some(holes)) = rest.cut_text(", with ") else panic("a suggestion has an average")
  (numbers_in(line)[0], odds, holes.trim_suffix(" holes filled on average."))
}

fn expect_a_plan_to_follow(situation: Situation) {
  parts = report(situation, :percentage).split_text("\n\n").list()
  [_, _, table, steps, closing] = parts else panic("a report with a plan has five parts")
  rows = table.lines()[2..].map(line => cells_in(line))
  marked = rows.filter(row => row[0] == ">")
  expect marked.size == 1
  [_, name, sown, held_back, odds, filled, _] = marked[0] else panic("a marked row has seven cells")
  is_poor = read_odds(odds) < 5.0
  for row in rows {
    if is_poor {
      expect read_odds(row[row.size - 3]) < 5.0
      expect read_average(row[row.size - 2]) <= read_average(filled)
    } else {
      expect read_odds(row[row.size - 3]) <= read_odds(odds)
    }
  }

  expect closing.starts_with(
    "Odds of at least {situation.enough.with_noun("filled hole")}: {odds}."
  )
  expect closing.contains("The jar has fewer seeds") == (situation.jar < situation.enough)
  expect closing.contains("No plan here is likely") == (is_poor and odds != "0%")

  // A sowing that's said to do better does, and the jar has the seed for it.
  for line in closing.lines().filter(line => is_suggestion(line)) {
    (seeds, their_odds, their_filled) = read_suggestion(line)
    expect seeds <= situation.jar
    expect read_merit_for_the_field(their_odds, their_filled)
      > read_merit_for_the_field(odds, filled)
  }

  for row in rows {
    expect read_average(row[row.size - 2]) <= F64(min(situation.holes, situation.jar))
    expect read_average(row[row.size - 1]) <= F64(situation.jar)
  }

  reading = read_steps(steps)
  expect [reading.sown] == numbers_in(sown) and [reading.held_back] == numbers_in(held_back)
  expect reading.sown + reading.held_back + reading.spare == situation.jar
  expect reading.holes == situation.holes
  expect reading.gap_lines.is_empty() == (reading.held_back == 0)
  expect closing.contains("If the gaps go unsown") == (reading.held_back > 0)
  if reading.held_back == 0 { return }

  [unsown] = rows.filter(row => row.size == 6 and row[1] == sown and row[2] == "0")
    else panic("just one other row has the same first sowing")
  [.., if_unsown, break_even] =
    closing.lines().filter(line => not is_suggestion(line)) else panic("two lines follow the odds")
  expect if_unsown
    == "If the gaps go unsown, the odds are {unsown[3]}, with {unsown[4]} holes filled on average."
  expect break_even.starts_with("This plan beats holding nothing back as long as at least ")

  // The odds count on all that was held back, up to the limit in the row's name.
  limit = read_limit(name)
  expect reading.held_back == min(situation.jar - reading.sown, limit * situation.holes)
  for gaps in 1..=situation.holes {
    expect reading.sown_in_gaps(gaps) == min(reading.held_back, limit * gaps)
  }
}

test "the steps and the closing odds are the marked row's, and use the whole jar" {
  expect_a_plan_to_follow(of_twenty(sprouted: 10, jar: 350, holes: 100, survival: 0.6))
  expect_a_plan_to_follow(of_twenty(sprouted: 10, jar: 101, holes: 100, survival: 0.5))
  expect_a_plan_to_follow(of_twenty(sprouted: 19, jar: 401, holes: 100, survival: 0.9))
  expect_a_plan_to_follow(of_twenty(sprouted: 10, jar: 3500, holes: 1200, survival: 0.6))
}

test "every jar for a small field gets a plan that can be followed" {
  holes = each(1, 2, 5)
  for jar in 1..=9 * holes + 2 {
    for sprouted in [0, 10, 20] {
      expect_a_plan_to_follow(of_twenty(sprouted, jar, holes, 0.9))
    }
  }
}

test "odds on both sides of 5.0% get a plan that can be followed" {
  usual = of_twenty(sprouted: 13, jar: each(25, 30, 45), holes: 10, survival: each(0.2, 0.35))
  for percent in 0..=100 by 5 {
    expect_a_plan_to_follow(Situation { ..usual, late_chance: F64(percent) / 100.0 })
  }
}

type Jar = Int where 1 <= it <= 3000  // The largest field here can take 2,304 seeds.

test "any test and any survival get a plan that can be followed" (
  cloth: SproutTest,
  jar: Jar,
  extra_holes: u8,
  spare_holes: u8,
  survival: binomial.Chance,
  late_survival: binomial.Chance?,
  late_chance: binomial.Chance?,
) {
  if survival == 0.0 { return }
  holes = 1 + Int(extra_holes)
  enough = max(holes - spare_holes, 1)
  expect_a_plan_to_follow(Situation {
    cloth,
    jar,
    holes,
    survival,
    enough,
    late_survival,
    late_chance,
  })
}

// Returns what a row's cells say, in an order that makes the best plan the greatest.
fn read_merit(cells: [Text]) -> ((Bool, F64, F64), F64) {
  [.., odds, filled, used] = cells else panic("a row ends with three figures")
  (read_merit_for_the_field(odds, filled), -read_average(used))
}

fn read_merit_for_the_field(odds: Str, filled: Str) -> (Bool, F64, F64) {
  is_poor = read_odds(odds) < 5.0
  (not is_poor, if is_poor { read_average(filled) } else { 0.0 }, read_odds(odds))
}

// An average that's this little short of a half counts as one, as README.md says. The allowance is
// more if an average could be over 500, which it can't in the fields that use this.
const half_allowance = 5e-11

// Returns an average as a report should print it, without the program's own rounding.
fn as_printed(mean: F64) -> Text { (mean + half_allowance).to_fixed(1) }

// Returns the cells for a plan's odds and averages, straight from its forecast.
fn figures(plan: Plan, situation: Situation) -> List<Text> {
  quality = Quality.after(situation.cloth)
  expected =
    forecast.forecast(plan, quality, situation.survival, situation.late(), situation.enough)
  [
    Percent.of_chance(expected.chance_of_enough).text(),
    as_printed(expected.mean_filled),
    as_printed(expected.mean_seeds_used),
  ]
}

test "each row has the figures of the limit in its name, and no other limit reads better" {
  (holes, survival) = (each(1, 4, 20), each(0.01, 0.1, 0.5, 0.95))
  for sprouted in [1, 12, 20] {
    for jar in 1..=9 * holes + 1 by holes / 4 + 1 {
      situation = of_twenty(sprouted, jar, holes, survival)
      table = report(situation, :percentage).split_text("\n\n").list()[2]
      rows = table.lines()[2..].map(line => cells_in(line.trim_prefix(">")))
      candidates = plans.for_the_table(jar, holes)
      expect rows.size == candidates.size
      for index, plan in candidates {
        if plan.held_back > 0 { expect_the_best_limit(rows[index], plan, situation) }
      }
    }
  }
}

fn expect_the_best_limit(row: [Text], candidate: Plan, situation: Situation) {
  limit = read_limit(row[0])
  for plan in candidate.with_each_limit(situation.jar) {
    shown = figures(plan, situation)
    expect read_odds(shown[0]) <= read_odds(row[3])
    if plan.gap_limit < limit {
      expect read_merit(shown) < read_merit(row)
    } else if plan.gap_limit > limit {
      expect read_merit(shown) <= read_merit(row)
    } else {
      expect row[1..] == ["{plan.first.seeds}", "{plan.held_back}"] + shown
    }
  }
}

test "what's said of the holes that a plan fills is true before they're rounded" {
  set_time_limit(120s)
  (holes, survival) = (each(2, 6, 30), each(0.01, 0.05, 0.35))
  for sprouted in 0..=5 {
    for jar in 1..=6 * holes {
      situation = of_twenty(sprouted, jar, holes, survival)
      quality = Quality.after(situation.cloth)
      rows = comparison.compare(situation)
      filled = rows.map(row => {
        forecast.forecast(
          row.plan,
          quality,
          survival,
          situation.late(),
          situation.enough,
        ).mean_filled
      })

      ours = filled[ranking.choose(rows)]
      printed = report(situation, :percentage)
      if printed.contains("fills the most holes") {
        expect filled.all(theirs => theirs <= ours)
      } else if printed.contains("No plan here is likely") {
        expect filled.all(theirs => theirs < ours + 0.1)
        expect filled.count(theirs => theirs > ours - 0.1) > 1
      }
    }
  }
}

// Returns the odds and the holes filled by one even sowing, as the model has them. `happens` is the
// chance that it's sown at all.
fn modeled_figures(situation: Situation, seeds: Int, survival: F64, happens: F64) -> (Text, Text) {
  (holes, enough) = (situation.holes, situation.enough)
  expected = hole_model.of_one_sowing(seeds, holes, situation.cloth, survival, happens, enough)
  can_happen = seeds >= enough and survival > 0.0 and happens > 0.0
  (
    if can_happen { Percent.of_chance(expected.chance_of_enough).text() } else { "0%" },
    as_printed(expected.mean_filled),
  )
}

fn expect_the_better_sowings(situation: Situation) {
  lines = report(situation, :percentage).lines().map(line => "{line}")
  [marked] = lines.filter(line => line.starts_with(">")) else panic("just one row is marked")
  to_beat = read_merit(cells_in(marked)).0

  var sowings = List<(Text, (Text, Text))>()
  if situation.jar > 3 * situation.holes {
    seeds = min(situation.jar, 6 * situation.holes)
    now = modeled_figures(situation, seeds, situation.survival, happens: 1.0)
    sowings.push(("Sowing {seeds} seeds now", now))
  }

  kept = min(situation.jar, 3 * situation.holes)
  late_survival = situation.late_survival else situation.survival
  later = modeled_figures(situation, kept, late_survival, happens: situation.late_chance else 1.0)
  sowings.push(("Waiting to sow {kept.with_noun("seed")} later", later))

  var expected = List<Text>()
  for (sowing, (odds, filled)) in sowings {
    if read_merit_for_the_field(odds, filled) > to_beat {
      expected.push(
        "{sowing}, spread evenly, would do better: odds of {odds}, with {filled} holes filled on average."
      )
    }
  }

  expect lines.filter(line => is_suggestion(line)) == expected
  expect lines.last_items(expected.size) == expected
}

test "in every small field, a sowing is suggested just when it does better" {
  (holes, survival) = (each(1, 5), each(0.02, 0.3, 1.0))
  for jar in 1..=7 * holes {
    for sprouted in [3, 20] {
      usual = of_twenty(sprouted, jar, holes, survival)
      expect_the_better_sowings(usual)
      expect_the_better_sowings(Situation { ..usual, late_chance: 0.0 })
      expect_the_better_sowings(Situation { ..usual, late_survival: 0.9, late_chance: 0.7 })
    }
  }
}

// Every row has poor odds here. Sowing it all now fills more holes, and waiting passes 5.0%.
test "if both sowings do better, the one for now comes first" {
  usual = of_twenty(sprouted: 17, jar: 32, holes: 10, survival: 0.2)
  situation = Situation { ..usual, enough: 10, late_survival: 0.9, late_chance: 0.065 }
  expect report(situation, :percentage).lines().count(line => is_suggestion(line)) == 2
  expect_the_better_sowings(situation)
}

type SmallJar = Int where 1 <= it <= 90

test "with any chances, a sowing is suggested just when it does better" (
  jar: SmallJar,
  survival: binomial.Chance,
  late_survival: binomial.Chance?,
  late_chance: binomial.Chance?,
) {
  if survival == 0.0 { return }
  usual = of_twenty(sprouted: each(6, 17), jar, holes: 12, survival)
  expect_the_better_sowings(Situation { ..usual, late_survival, late_chance })
}

// Converts a percentage from a report, as the adviser would.
fn converted(odds: Str) -> Text {
  if odds == "0%" { return "none" }
  percentage = read_odds(odds)
  if percentage < 5.0 { return "less than 1 in 10" }
  if percentage >= 95.0 { return "more than 9 in 10" }
  "about {(percentage / 10.0).round()} in 10"
}

// Returns the line with its chance converted, if it's one of the three that are read aloud.
fn read_aloud(line: Str) -> Text {
  for lead in ["from the jar sprouts is ", " filled hole: ", " filled holes: ", ", the odds are "] {
    (before, some(rest)) = line.cut_text(lead) else continue
    (number, some(after)) = rest.cut('%') else panic("a percentage follows")
    return "{before}{lead}{converted("{number}%")}{after}"
  }

  line
}

// The field and the jar are small, so that the odds are often far from both ends.
test "a report in ten is the usual one, with just three chances converted" (
  cloth: SproutTest,
  jar: u8,
  size: u8,
  spare_holes: u8,
  survival: binomial.Chance,
  late_survival: binomial.Chance?,
  late_chance: binomial.Chance?,
) {
  holes = 1 + Int(size) / 4
  enough = holes - Int(spare_holes) % holes
  situation = Situation { cloth, jar, holes, survival, enough, late_survival, late_chance }
  usual = report(situation, :percentage)
  expect report(situation, :in_ten) == usual.lines().map(line => read_aloud(line)).join("\n")
}
