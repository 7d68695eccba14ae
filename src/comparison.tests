import ./binomial { Chance }
import ./forecast { Late }
import ./quality { SproutTest }
import ./situation { of_twenty }

// Returns the seeds that the chosen plan sows first and holds back.
pub fn chosen_split(case: Situation) -> (Int, Int) {
  rows = compare(case)
  plan = rows[ranking.choose(rows)].plan
  (plan.first.seeds, plan.held_back)
}

test "scarce seed is held back for the gaps" {
  expect chosen_split(of_twenty(sprouted: 17, jar: 180, holes: 100, survival: 0.8)) == (100, 80)
}

test "poor seed is sown thickly when there's plenty" {
  expect chosen_split(of_twenty(sprouted: 6, jar: 1000, holes: 100, survival: 0.7)) == (300, 600)
}

test "good seed isn't spent on odds that are no better" {
  case = of_twenty(sprouted: 20, jar: 1000, holes: 100, survival: 0.95)
  expect chosen_split(case) == (100, 300)
  expect chosen_split(Situation { ..case, enough: 10 }) == (100, 0)
}

test "when all the odds are poor, the plan fills the most holes" {
  case = of_twenty(sprouted: 2, jar: 1000, holes: 100, survival: 0.2)
  expect compare(case).all(row => row.outlook.odds == :about(0))
  expect chosen_split(case) == (300, 600)
}

test "a later sowing that's poor or unsure moves seed to the first" {
  usual = of_twenty(sprouted: 17, jar: 250, holes: 100, survival: 0.7)
  expect chosen_split(usual) == (100, 150)
  expect chosen_split(Situation { ..usual, late_survival: 0.35 }) == (200, 50)
  expect chosen_split(Situation { ..usual, late_chance: 0.8 }) == (200, 50)
  expect chosen_split(Situation { ..usual, late_survival: 0.2 }) == (250, 0)
}

test "the rows that fill gaps are left out just when a late figure is 0" {
  usual = of_twenty(sprouted: 17, jar: 350, holes: 100, survival: 0.7)
  holding_nothing = compare(usual).filter(row => row.plan.held_back == 0)
  expect holding_nothing.size == 3
  expect compare(Situation { ..usual, late_survival: 0.0 }) == holding_nothing
  expect compare(Situation { ..usual, late_chance: 0.0 }) == holding_nothing
  expect compare(Situation { ..usual, late_survival: 1e-300, late_chance: 1e-300 }).size == 6
}

test "lower late figures never give a row better odds, or change one that holds nothing back" (
  sprouted: Sprouted,
  late: Late,
  share: Chance,
) {
  usual = of_twenty(sprouted, jar: each(130, 350), holes: 100, survival: 0.7)
  case = Situation { ..usual, late_survival: late.survival, late_chance: late.chance }
  before = compare(case)
  for lower in [
    Situation { ..case, late_survival: share * late.survival },
    Situation { ..case, late_chance: share * late.chance },
  ] {
    for row in compare(lower) {
      expect before.any(was => {
        was.plan.first == row.plan.first
          and if row.plan.held_back == 0 {
            was == row
          } else {
            was.plan.held_back > 0 and was.outlook.odds.rank() >= row.outlook.odds.rank()
          }
      })
    }
  }
}

// Returns the limit of each row that fills gaps.
fn limits(case: Situation) -> List<Int> {
  compare(case).filter(row => row.plan.held_back > 0).map(row => Int(row.plan.gap_limit))
}

test "limits that can't be told apart go to the smallest" {
  expect limits(of_twenty(sprouted: 10, jar: 103, holes: 100, survival: 0.4)) == [3]
  expect limits(of_twenty(sprouted: 10, jar: 110, holes: 100, survival: 0.4)) == [3]
}

test "a full tie goes to the plan that's listed first" {
  case = of_twenty(sprouted: 10, jar: 101, holes: 100, survival: 0.4)
  rows = compare(case)
  expect rows[1].outlook == rows[2].outlook
  expect chosen_split(case) == (100, 1)
}

// Two seeds fill one hole with a chance of exactly 78.75%, whether they go in together or in turn.
test "equal odds that are halfway between two tenths still tie" {
  cloth = SproutTest { sprouted: 4, tested: 6 }
  case = Situation { cloth, jar: 2, holes: 1, survival: 0.9, enough: 1 }
  expect compare(case).map(row => row.outlook.odds.text()) == ["56.3%", "78.8%", "78.8%"]
  expect chosen_split(case) == (1, 1)
}

// Returns the nearest whole number, with a half rounded up.
fn rounded_ratio(numerator: Int, denominator: Int) -> Int {
  (2 * numerator + denominator) / (2 * denominator)
}

// With two seeds and one hole, whole numbers are enough to work out every cell.
test "every figure for a single hole is its exact fraction, rounded" {
  tested = each(1..21)
  for sprouted in 0..=tested {
    for percent in 1..=100 {
      // These are the chances that one seed grows, that two both do, and that either does.
      whole = 100 * 100 * (tested + 2) * (tested + 3)
      one = 100 * percent * (sprouted + 1) * (tested + 3)
      both = percent * percent * (sprouted + 1) * (sprouted + 2)
      either = 2 * one - both

      cloth = SproutTest { sprouted, tested }
      rows =
        compare(Situation { cloth, jar: 2, holes: 1, survival: F64(percent) / 100.0, enough: 1 })
      for index, (filled, used) in [(one, whole), (either, 2 * whole - one), (either, 2 * whole)] {
        expect rows[index].outlook.odds == :about(rounded_ratio(1000 * filled, whole))
        expect rows[index].outlook.filled.tenths == rounded_ratio(10 * filled, whole)
        expect rows[index].outlook.used.tenths == rounded_ratio(10 * used, whole)
      }
    }
  }
}

test "only too few seeds or no survival make enough impossible" {
  expect compare(of_twenty(sprouted: 20, jar: 79, holes: 100, survival: 1.0))[0].outlook.odds
    == :impossible
  expect compare(of_twenty(sprouted: 20, jar: 500, holes: 100, survival: 0.0))[0].outlook.odds
    == :impossible
  expect compare(of_twenty(sprouted: 0, jar: 80, holes: 100, survival: 0.01))[0].outlook.odds
    == :about(0)
}

type Sprouted = Int where 0 <= it <= 19

test "a better test or a fuller jar never worsens the best odds" (
  sprouted: Sprouted,
  jar: u8,
  survival: Chance,
) {
  before = best_odds(of_twenty(sprouted, Int(jar) + 80, holes: 100, survival))
  expect best_odds(of_twenty(sprouted + 1, Int(jar) + 80, holes: 100, survival)) >= before
  expect best_odds(of_twenty(sprouted, Int(jar) + 81, holes: 100, survival)) >= before
}

fn best_odds(case: Situation) -> Int {
  compare(case).map(row => row.outlook.odds.rank()).max() else panic("the jar has seed")
}
