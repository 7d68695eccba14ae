import cli
import io
import ./binomial { Chance }
import ./percent { Wording }
import ./plans { Holes }
import ./quality { SproutTest, Tested }
import ./report
import ./situation { Situation, default_enough }

// Turns a sprouting test into odds for a field, and plans how to sow a jar of seed.
data Options {
  sprouted: Size,                 // how many seeds sprouted in the test
  tested: Tested = 20,            // how many seeds were tested
  seeds: Size,                    // how many seeds are left in the jar
  holes: Holes,                   // how many planting holes there are
  survival: EnteredChance,        // the chance that a sprout survives outdoors, as in 70% or 0.7
  enough: Enough?,                // how many filled holes are enough, or else 80% of them
  late_survival: EnteredChance?,  // the chance that a sprout in a gap survives, or else --survival
  late_chance: EnteredChance?,    // the chance that the gaps can be sown at all, or else 100%
  plain: Bool,                    // give the chances that are read aloud as so many in ten
}
  where sprouted <= tested, "--sprouted is more than --tested",
    (enough else holes) <= holes, "--enough is more than --holes"

Options is cli.Cli {
  survival as "--survival CHANCE",
  late_survival as "--late-survival CHANCE",
  late_chance as "--late-chance CHANCE"
}

type Enough = Int where 1 <= it <= 1 << 56  // This is any Size but 0. Its limit is --holes.

data EnteredChance { chance: Chance }

EnteredChance is Shown {
  fn text(self) -> Text { "{@chance}" }
}

EnteredChance is FromText {
  misfit = "must be from 0% to 100%, or from 0 to 1"

  // Without its sign, 70 is refused. Guessing would leave 1 meaning either 1% or 100%.
  fn read(text: Str) -> EnteredChance? {
    chance = if text.strip_suffix("%") is some(number) {
      (try number.to_float()) / 100.0
    } else {
      try text.to_float()
    }

    EnteredChance { chance: try Chance.of(chance) }
  }
}

fn Options.situation(self) -> Situation {
  claim result.jar == @seeds and result.holes == @holes
  claim result.cloth.sprouted == @sprouted and result.cloth.tested == @tested
  claim result.survival == @survival.chance
  claim result.late_survival == @late_survival?.chance
  claim result.late_chance == @late_chance?.chance
  claim if @enough is some(enough) {
    result.enough == enough
  } else {
    5 * (result.enough - 1) < 4 * @holes <= 5 * result.enough
  }

  Situation {
    cloth: SproutTest { sprouted: @sprouted, tested: @tested },
    jar: @seeds,
    holes: @holes,
    survival: @survival.chance,
    enough: @enough else default_enough(@holes),
    late_survival: @late_survival?.chance,
    late_chance: @late_chance?.chance,
  }
}

fn Options.wording(self) -> Wording {
  claim (result is :in_ten) == @plain

  if @plain { :in_ten } else { :percentage }
}

// For a count that's too long for an Int, cli would say only that it's out of range.
fn naming_the_limit(take error: cli.Error) -> cli.Error {
  if error.reason is not :invalid { return error }
  match "{error.name}" {
    "--holes" => cli.invalid("seeds", "--holes must be 1 to {plans.max_holes}")
    "--tested" => cli.invalid("seeds", "--tested must be 1 to {quality.max_tested}")
    else => error
  }
}

fn main() -> u8 {
  // Unless the options are refused, it prints the report for the numbers that were entered.
  claim if cli.read never failed {
    any cli.read<Options>(_, _, _, _, _) returned entered {
      result == 0 and io.printed() == report.report(entered.situation(), entered.wording()) + "\n"
    }
  }

  options = cli.read<Options>("seeds") catch e { return cli.report(naming_the_limit(e)) }
  Console.print(report.report(options.situation(), options.wording()))
  0
}
