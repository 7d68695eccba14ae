// Chances as people read them.
import ./rounding

pub type Tenths = Int where 0 <= it <= 1000

// A chance to the nearest tenth of a percent. There's no case for a certainty, since no test can
// give one.
pub type Percent = impossible | about(Tenths)

pub type Wording = percentage | in_ten

// Rounds a chance that's above 0 and below 1, even if a float can't tell it from either.
pub fn Percent.of_chance(chance: F64) -> Percent {
  claim result is :about(tenths) and (F64(tenths) - 1000.0 * chance).abs() <= 0.5 + 1e-9

  rounded = rounding.nearest(chance * 1000.0)
  :about(rounded.to_int(0, 1000) else panic("a chance is between 0 and 1"))
}

// Returns a number that's higher for a better chance.
pub fn Percent.rank(self) -> Int {
  match self {
    :impossible => -1
    :about(tenths) => tenths
  }
}

pub fn Percent.worded(self, wording: Wording) -> Text {
  match wording {
    :percentage => @text()
    :in_ten => @in_ten()
  }
}

pub fn Percent.text(self) -> Text {
  claim not result.starts_with("100")
  claim (result == "0%") == (self is :impossible)

  match self {
    :impossible => "0%"
    :about(0) => "under 0.1%"
    :about(1000) => "over 99.9%"
    :about(tenths) => "{tenths / 10}.{tenths % 10}%"
  }
}

// Words the percentage that `text` shows as so many in ten. The ends aren't rounded to 0 or 10,
// which a household would hear as "never" or "always".
pub fn Percent.in_ten(self) -> Text {
  match self {
    :impossible => "none"
    :about(tenths) if tenths < 50 => "less than 1 in 10"
    :about(tenths) if tenths >= 950 => "more than 9 in 10"
    :about(tenths) => "about {(tenths + 50) / 100} in 10"
  }
}
