// These tests compare the suggestions in a printed report with the model's.
import ./binomial { Chance }
import ./hole_model
import ./percent { Percent }
import ./reader { Figures, as_printed, is_suggestion, read_report }
import ./report { report }
import ./situation { of_twenty }

// Returns the odds and the holes filled by one even sowing, as the model has them. `happens` is the
// chance that it's sown at all.
fn modeled_figures(situation: Situation, seeds: Int, survival: F64, happens: F64) -> Figures {
  (holes, enough) = (situation.holes, situation.enough)
  expected = hole_model.of_one_sowing(seeds, holes, situation.cloth, survival, happens, enough)
  can_happen = seeds >= enough and survival > 0.0 and happens > 0.0
  Figures {
    odds: if can_happen { Percent.of_chance(expected.chance_of_enough).text() } else { "0%" },
    filled: as_printed(expected.mean_filled),
  }
}

fn expect_the_better_sowings(situation: Situation) {
  printed = report(situation, :percentage)
  to_beat = read_report(printed).marked_row().figures.merit()

  var sowings = List<(Text, Figures)>()
  if situation.jar > 3 * situation.holes {
    seeds = min(situation.jar, 6 * situation.holes)
    now = modeled_figures(situation, seeds, situation.survival, happens: 1.0)
    sowings.push(("Sowing {seeds} seeds now", now))
  }

  kept = min(situation.jar, 3 * situation.holes)
  late_survival = situation.late_survival else situation.survival
  later = modeled_figures(situation, kept, late_survival, happens: situation.late_chance else 1.0)
  sowings.push(("Waiting to sow {kept.with_noun("seed")} later", later))

  var expected = List<Text>()
  for (sowing, figures) in sowings {
    if figures.merit() > to_beat {
      outcome = "odds of {figures.odds}, with {figures.filled} holes filled on average"
      expected.push("{sowing}, spread evenly, would do better: {outcome}.")
    }
  }

  lines = printed.lines().map(line => "{line}")
  expect lines.filter(line => is_suggestion(line)) == expected
  expect lines.last_items(expected.size) == expected
}

test "in every small field, a sowing is suggested just when it does better" {
  (holes, survival) = (each(1, 5), each(0.02, 0.3, 1.0))
  for jar in 1..=7 * holes {
    for sprouted in [3, 20] {
      usual = of_twenty(sprouted, jar, holes, survival)
      expect_the_better_sowings(usual)
      expect_the_better_sowings(Situation { ..usual, late_chance: 0.0 })
      expect_the_better_sowings(Situation { ..usual, late_survival: 0.9, late_chance: 0.7 })
    }
  }
}

// Every row has poor odds here. Sowing it all now fills more holes, and waiting passes 5.0%.
test "if both sowings do better, the one for now comes first" {
  usual = of_twenty(sprouted: 17, jar: 32, holes: 10, survival: 0.2)
  situation = Situation { ..usual, enough: 10, late_survival: 0.9, late_chance: 0.065 }
  expect report(situation, :percentage).lines().count(line => is_suggestion(line)) == 2
  expect_the_better_sowings(situation)
}

type JarForTwelveHoles = Int where 1 <= it <= 90

test "with any chances, a sowing is suggested just when it does better" (
  jar: JarForTwelveHoles,
  survival: Chance,
  late_survival: Chance?,
  late_chance: Chance?,
) {
  if survival == 0.0 { return }
  usual = of_twenty(sprouted: each(6, 17), jar, holes: 12, survival)
  expect_the_better_sowings(Situation { ..usual, late_survival, late_chance })
}
