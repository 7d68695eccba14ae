// Checks the range for the jar's true rate, as the report prints it, after every allowed test.
// That takes minutes unless it's optimized, so it isn't in test/.
import io
import /src/percent { Percent }
import /src/quality { SproutTest, max_tested }
import /src/report
import /src/situation { Situation }

// The true rate is below x just as often as `tested + 1` tries, each with the chance x, have more
// than `sprouted` successes. This holds the chance of at least each number of successes.
data Tails { rate: F64, at_least: List<F64> = [1.0] }

fn Tails.add_a_try(edit self) {
  @at_least.push(0.0)
  for count in reverse 1..@at_least.size {
    @at_least[count] += @rate * (@at_least[count - 1] - @at_least[count])
  }
}

// An end is shown as so many tenths if that many of the halves between tenths are below it.
fn shown(halves: [Tails], sprouted: Int, chance: F64) -> Text {
  tenths = halves.partition_point(half => half.at_least[sprouted + 1] <= chance)
  for half in halves[max(tenths - 1, 0)..min(tenths + 1, halves.size)] {
    if (half.at_least[sprouted + 1] - chance).abs() < 1e-11 {
      panic("floats can't settle this end")
    }
  }

  Percent.about(tenths).text()
}

fn main() -> u8 {
  var halves = List.filled_by(1000, tenths => Tails { rate: (F64(tenths) + 0.5) / 1000.0 })
  for edit half in halves { half.add_a_try() }

  var wrong = 0
  for tested in 1..=max_tested {
    for edit half in halves { half.add_a_try() }
    for sprouted in 0..=tested {
      range = "between {shown(halves, sprouted, 0.05)} and {shown(halves, sprouted, 0.95)}."
      cloth = SproutTest { sprouted, tested }
      situation = Situation { cloth, jar: 0, holes: 1, survival: 1.0, enough: 1 }
      if not report.report(situation, :percentage).contains(range) {
        Console.print("{sprouted} of {tested} should be {range}")
        wrong += 1
      }
    }
  }

  if wrong > 0 { io.report(1, "{wrong} ranges are wrong") } else { 0 }
}
