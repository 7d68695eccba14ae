// What the adviser enters, and what's assumed if some of it is left out.
import ./binomial { Chance }
import ./forecast { Late }
import ./plans { Holes }
import ./quality { SproutTest }

pub data Situation {
  cloth: SproutTest,
  jar: Size,
  holes: Holes,
  survival: Chance,
  enough: Holes,
  late_survival: Chance? = none,
  late_chance: Chance? = none,
} where enough <= holes

// Unless the adviser says otherwise, the later sowing is certain, and does as well as the first.
pub fn Situation.late(self) -> Late {
  claim result.survival == if @late_survival is some(given) { given } else { @survival }
  claim result.chance == if @late_chance is some(given) { given } else { 1.0 }

  Late { survival: @late_survival else @survival, chance: @late_chance else 1.0 }
}

// Returns 80% of the holes, rounded up.
pub fn default_enough(holes: Holes) -> Holes {
  claim 5 * (result - 1) < 4 * holes <= 5 * result
  claim result <= holes

  holes - holes / 5
}

pub fn Situation.at_late_percent(self, percent: Int) -> Situation {
  require 0 <= percent <= 100
  claim result.late().survival == F64(percent) / 100.0
  claim result.late().chance == @late().chance
  claim Situation { ..result, late_survival: @late_survival } == self

  Situation { ..self, late_survival: F64(percent) / 100.0 }
}
