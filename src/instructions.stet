// Words a plan as steps to follow in the field.
import unicode
import ./plans { Band, Group, Plan }

pub fn steps(plan: Plan, jar: Size) -> Text {
  proved require plan.first.seeds + plan.held_back <= jar

  var lines: List<Text> = ["Plan"]
  (lighter, heavier) = plan.first.groups()
  if heavier.holes > 0 { lines.push(sowing_step(heavier)) }
  lines.push(sowing_step(lighter))
  if plan.held_back > 0 {
    lines.push("- Hold back {plan.held_back.with_noun("seed")} for the gaps.")
    lines.push(
      "- Once the seedlings are established, count the holes that have none, and sow those:"
    )
    rows: List<List<Text>> = plan.bands().map(band => [gap_range(band), refill_step(band)])
    for line in unicode.format_table(rows, []).lines() { lines.push("    {line}") }
  }

  spare = jar - plan.seeds_needed()
  if spare > 0 {
    lines.push("- That leaves at least {spare.with_noun("seed")} to spare.")
  }

  lines.join("\n")
}

fn sowing_step(group: Group) -> Text {
  holes = group.holes.with_noun("hole")
  if group.seeds_each == 0 { return "- Leave {holes} unsown." }
  "- Sow {group.seeds_each.with_noun("seed")} per hole in {holes}."
}

fn gap_range(band: Band) -> Text {
  most = band.most_gaps.with_noun("gap")
  if band.fewest_gaps == band.most_gaps {
    most
  } else {
    "{band.fewest_gaps.with_commas()} to {most}"
  }
}

fn refill_step(band: Band) -> Text {
  match band.seeds_each {
    0 => "1 seed in each while the seed lasts"
    1 => "1 seed in each, then a second while the seed lasts"
    2 => "2 seeds in each, then a third while the seed lasts"
    else => "{band.seeds_each} seeds in each"
  }
}
