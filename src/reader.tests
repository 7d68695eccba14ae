// Reads a printed report as a household would, from its words alone. It uses none of the program.

// The odds and the holes filled, as they're printed.
pub data Figures { odds: Text, filled: Text }

pub data PrintedRow {
  is_marked: Bool,
  name: Text,
  sown: Int,
  held_back: Int,
  figures: Figures,
  used: Text,
}

pub data PrintedReport { rows: List<PrintedRow>, steps: Steps, closing: Text }

pub fn read_report(printed: Str) -> PrintedReport {
  [_, _, table, steps, closing] =
    printed.split_text("\n\n").list() else panic("a report with a plan has five parts")
  rows = table.lines()[2..].map(line => read_row(line))
  PrintedReport { rows, steps: read_steps(steps), closing }
}

pub fn PrintedReport.marked_row(self) -> PrintedRow {
  [marked] = @rows.filter(row => row.is_marked) else panic("just one row is marked")
  marked
}

fn read_row(line: Str) -> PrintedRow {
  [name, sown, held_back, odds, filled, used] =
    cells_in(line.trim_prefix(">")) else panic("a row has six cells, apart from its mark")
  PrintedRow {
    is_marked: line.starts_with(">"),
    name,
    sown: read_count(sown),
    held_back: read_count(held_back),
    figures: Figures { odds, filled },
    used,
  }
}

// Returns the limit for a gap, from the name of a row that fills gaps.
pub fn PrintedRow.gap_limit(self) -> Int {
  if @name.ends_with(", then fill gaps") { 3 } else { numbers_in(@name)[1] }
}

// Both kinds of merit are compared field by field, and the greater is the better.
pub data MeritIgnoringSeed { escapes_poor_odds: Bool, filled_if_poor: F64, odds: F64 }
pub data Merit { ignoring_seed: MeritIgnoringSeed, seed_saved: F64 }

pub MeritIgnoringSeed is Ordered
pub Merit is Ordered

pub fn Figures.are_poor(self) -> Bool { read_odds(@odds) < 5.0 }

pub fn Figures.merit(self) -> MeritIgnoringSeed {
  MeritIgnoringSeed {
    escapes_poor_odds: not @are_poor(),
    filled_if_poor: if @are_poor() { read_average(@filled) } else { 0.0 },
    odds: read_odds(@odds),
  }
}

pub fn PrintedRow.merit(self) -> Merit {
  Merit { ignoring_seed: @figures.merit(), seed_saved: -read_average(@used) }
}

pub data Steps {
  sown: Int = 0,
  holes: Int = 0,
  held_back: Int = 0,
  spare: Int = 0,
  gap_lines: List<List<Text>> = [],
}

pub fn read_steps(printed: Str) -> Steps {
  var steps = Steps {}
  for line in printed.lines()[1..] {
    numbers = numbers_in(line)
    if line.starts_with("- Sow ") {
      steps.sown += numbers[0] * numbers[1]
      steps.holes += numbers[1]
    } else if line.starts_with("- Leave ") {
      steps.holes += numbers[0]
    } else if line.starts_with("- Hold back ") {
      steps.held_back += numbers[0]
    } else if line.ends_with(" to spare.") {
      steps.spare += numbers[0]
    } else if not line.starts_with("- Once the seedlings are established") {
      steps.gap_lines.push(cells_in(line))
    }
  }

  steps
}

// Returns the seeds that each gap gets outright, and the most that it gets if the seed lasts.
pub table read_gap_step(step: Str) -> (Int, Int) {
  "6 seeds in each"                     => (6, 6)
  "5 seeds in each, then a sixth while the seed lasts" => (5, 6)
  "5 seeds in each"                     => (5, 5)
  "4 seeds in each, then a fifth while the seed lasts" => (4, 5)
  "4 seeds in each"                     => (4, 4)
  "3 seeds in each, then a fourth while the seed lasts" => (3, 4)
  "3 seeds in each"                     => (3, 3)
  "2 seeds in each, then a third while the seed lasts" => (2, 3)
  "2 seeds in each"                     => (2, 2)
  "1 seed in each, then a second while the seed lasts" => (1, 2)
  "1 seed in each"                      => (1, 1)
  "1 seed in each while the seed lasts" => (0, 1)
  else                                  => panic("the household doesn't know this step")
}

// Returns the fewest and the most gaps that a line is for.
pub fn read_gap_range(range: Str) -> (Int, Int) {
  ends = numbers_in(range)
  (ends[0], ends[ends.size - 1])
}

// Returns the seed that goes into the gaps, which is more than was held back if the line asks it.
pub fn Steps.sown_in_gaps(self, gaps: Int) -> Int {
  matching = @gap_lines.filter(line => {
    (fewest, most) = read_gap_range(line[0])
    fewest <= gaps <= most
  })

  [line] = matching else panic("just one line should have this number of gaps")
  (outright, if_it_lasts) = read_gap_step(line[1])
  max(outright * gaps, min(if_it_lasts * gaps, @held_back))
}

pub data PrintedSuggestion { seeds: Int, figures: Figures }

pub fn is_suggestion(line: Str) -> Bool { line.contains(" would do better: ") }

pub fn read_suggestion(line: Str) -> PrintedSuggestion {
  (_, some(rest)) = line.cut_text(": odds of ") else panic("a suggestion has odds")
  (odds, some(holes)) = rest.cut_text(", with ") else panic("a suggestion has an average")
  figures = Figures { odds, filled: holes.trim_suffix(" holes filled on average.") }
  PrintedSuggestion { seeds: numbers_in(line)[0], figures }
}

// Returns the line with its chance converted, if it's one of the three that are read aloud.
pub fn read_aloud(line: Str) -> Text {
  for lead in ["from the jar sprouts is ", " filled hole: ", " filled holes: ", ", the odds are "] {
    (before, some(rest)) = line.cut_text(lead) else continue
    (number, some(after)) = rest.cut('%') else panic("a percentage follows")
    return "{before}{lead}{converted("{number}%")}{after}"
  }

  line
}

// Converts a percentage from a report, as the adviser would.
fn converted(odds: Str) -> Text {
  if odds == "0%" { return "none" }
  percentage = read_odds(odds)
  if percentage < 5.0 { return "less than 1 in 10" }
  if percentage >= 95.0 { return "more than 9 in 10" }
  "about {(percentage / 10.0).round()} in 10"
}

// Returns a number that's higher for odds that read as better.
pub fn read_odds(odds: Str) -> F64 {
  match odds {
    "0%" => 0.0
    "under 0.1%" => 0.01
    "over 99.9%" => 99.99
    else => odds.trim_suffix("%").to_float() else panic("these aren't odds")
  }
}

pub fn read_average(average: Str) -> F64 {
  average.replace(",", "").to_float() else panic("this isn't a number")
}

// An average that's this little short of a half counts as one, as README.md says. The allowance is
// more if an average could be over 500, which it can't in the fields that use this.
const half_allowance = 5e-11

// Returns an average as a report should print it, without the program's own rounding.
pub fn as_printed(mean: F64) -> Text { (mean + half_allowance).to_fixed(1) }

fn read_count(count: Str) -> Int {
  count.replace(",", "").to_int() else panic("this isn't a count")
}

// Returns the whole numbers in some words, so that "1 to 1,200 gaps" gives 1 and 1200.
fn numbers_in(words: Str) -> List<Int> {
  words.words().filter_map(word => word.replace(",", "").to_int())
}

// Returns a table's cells, which are at least two spaces apart.
fn cells_in(line: Str) -> List<Text> {
  line.split_text("  ").filter(cell => not cell.is_blank()).map(cell => "{cell.trim()}")
}
