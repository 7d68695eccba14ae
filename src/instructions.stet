// Words a plan as steps to follow in the field.
import unicode
import ./plans { Band, Group, Plan }

// Each step says what becomes of some of the jar's seed.
type Step = sow(Group) | fill_gaps(held_back: Int, bands: List<Band>) | spare(Int)

pub fn text(plan: Plan, jar: Size) -> Text {
  proved require plan.first.seeds + plan.held_back <= jar

  // Each step is printed once, and nothing else is.
  claim result == "Plan\n" + steps(plan, jar).map(step => step.text()).join("\n")

  lines = steps(plan, jar).map(step => step.text())
  "Plan\n" + lines.join("\n")
}

fn steps(plan: Plan, jar: Size) -> List<Step> {
  proved require plan.first.seeds + plan.held_back <= jar

  // Every seed in the jar is in just one step, and so is every hole in the field.
  claim result.sum(step => seeds_in(step)) == jar
  claim result.sum(step => holes_in(step)) == plan.first.holes

  // They're the steps of this plan, and none is about nothing.
  claim every step in result {
    match step {
      :sow(group) =>
        group.holes > 0 and (group == plan.first.groups().0 or group == plan.first.groups().1)
      :fill_gaps(held_back, bands) => 0 < held_back == plan.held_back and bands == plan.bands()
      :spare(seeds) => 0 < seeds == jar - plan.first.seeds - plan.held_back
    }
  }

  claim result.sum(step => if step is :sow(_) { seeds_in(step) } else { 0 }) == plan.first.seeds
  claim result.count(step => step is :fill_gaps(_, _)) == if plan.held_back > 0 { 1 } else { 0 }

  var steps = List<Step>()
  (lighter, heavier) = plan.first.groups()
  if heavier.holes > 0 { steps.push(:sow(heavier)) }
  steps.push(:sow(lighter))
  if plan.held_back > 0 { steps.push(:fill_gaps(plan.held_back, plan.bands())) }
  spare = jar - plan.seeds_needed()
  if spare > 0 { steps.push(:spare(spare)) }
  steps
}

spec fn seeds_in(step: Step) -> Int {
  match step {
    :sow(group) => group.holes * group.seeds_each
    :fill_gaps(seeds, _) | :spare(seeds) => seeds
  }
}

spec fn holes_in(step: Step) -> Int {
  if step is :sow(group) { group.holes } else { 0 }
}

fn Step.text(self) -> Text {
  // The household reads the numbers that were added up.
  claim match self {
    :sow(group) => if group.seeds_each == 0 {
      result.starts_with("- Leave {group.holes.with_noun("hole")} unsown")
    } else {
      result.starts_with("- Sow {group.seeds_each.with_noun("seed")} per hole")
        and result.ends_with(" in {group.holes.with_noun("hole")}.")
    }
    :fill_gaps(held_back, _) => result.starts_with("- Hold back {held_back.with_noun("seed")} ")
    :spare(seeds) => result.ends_with(" {seeds.with_noun("seed")} to spare.")
  }

  match self {
    :sow(group) => sowing_step(group)
    :fill_gaps(held_back, bands) => gap_steps(held_back, bands)
    :spare(seeds) => "- That leaves at least {seeds.with_noun("seed")} to spare."
  }
}

fn sowing_step(group: Group) -> Text {
  holes = group.holes.with_noun("hole")
  if group.seeds_each == 0 { return "- Leave {holes} unsown." }
  "- Sow {group.seeds_each.with_noun("seed")} per hole in {holes}."
}

fn gap_steps(held_back: Int, bands: [Band]) -> Text {
  rows: List<List<Text>> = bands.map(band => [gap_range(band), refill_step(band)])
  list = unicode.format_table(rows, []).lines().map(line => "    {line}").join("\n")
  """
    - Hold back {held_back.with_noun("seed")} for the gaps.
    - Once the seedlings are established, count the holes that have none, and sow those:
    {list}
    """
}

fn gap_range(band: Band) -> Text {
  claim result.starts_with("{band.fewest_gaps.with_commas()} ")
  claim result.ends_with(band.most_gaps.with_noun("gap"))

  most = band.most_gaps.with_noun("gap")
  if band.fewest_gaps == band.most_gaps {
    most
  } else {
    "{band.fewest_gaps.with_commas()} to {most}"
  }
}

fn refill_step(band: Band) -> Text {
  // The only seeds that are asked for outright are those that the band has for every gap.
  claim if band.seeds_each == 0 and band.offers_more {
    result == "1 seed in each while the seed lasts"
  } else {
    result.starts_with("{band.seeds_each.with_noun("seed")} in each")
  }

  claim result.ends_with(if band.offers_more { " while the seed lasts" } else { " in each" })

  outright = "{band.seeds_each.with_noun("seed")} in each"
  if not band.offers_more { return outright }
  if band.seeds_each == 0 { return "1 seed in each while the seed lasts" }
  "{outright}, then a {ordinal(band.seeds_each + 1)} while the seed lasts"
}

table ordinal(seed: Int) -> Str {
  2    => "second"
  3    => "third"
  4    => "fourth"
  5    => "fifth"
  6    => "sixth"
  else => panic("a further seed follows the first, and is within the limit")
}
