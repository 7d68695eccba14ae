// Chances as people read them.
import ./rounding

pub type Tenths = Int where 0 <= it <= 1000

// A chance to the nearest tenth of a percent. There's no case for a certainty, since no test can
// give one.
pub type Percent = impossible | about(Tenths)

pub type Wording = percentage | in_ten

// Rounds a chance that's above 0 and below 1, even if a float can't tell it from either.
pub fn Percent.of_chance(chance: F64) -> Percent {
  claim result is :about(tenths) and (F64(tenths) - 1000.0 * chance).abs() <= 0.5 + 1e-9

  rounded = rounding.nearest(chance * 1000.0, most: 1000)
  :about(rounded.to_int(0, 1000) else panic("a chance is between 0 and 1"))
}

// Returns a number that's higher for a better chance.
pub fn Percent.rank(self) -> Int {
  match self {
    :impossible => -1
    :about(tenths) => tenths
  }
}

pub fn Percent.worded(self, wording: Wording) -> Text {
  claim result == if wording is :in_ten { @in_ten() } else { @text() }

  match wording {
    :percentage => @text()
    :in_ten => @in_ten()
  }
}

pub fn Percent.text(self) -> Text {
  claim not result.starts_with("100")
  claim (result == "0%") == (self is :impossible)

  match self {
    :impossible => "0%"
    :about(0) => "under 0.1%"
    :about(1000) => "over 99.9%"
    :about(tenths) => "{tenths / 10}.{tenths % 10}%"
  }
}

// Words the percentage that `text` shows as so many in ten. The ends aren't rounded to 0 or 10,
// which a household would hear as "never" or "always".
pub fn Percent.in_ten(self) -> Text {
  claim (result == "none") == (self is :impossible)
  claim if self is :about(tenths) {
    stands_for(result) is some((low, high)) and low <= tenths <= high
  }

  // It never reads as 0 in 10, or as 10 in 10.
  claim not result.contains("0 in 10")

  match self {
    :impossible => "none"
    :about(tenths) if tenths < 50 => "less than 1 in 10"
    :about(tenths) if tenths >= 950 => "more than 9 in 10"
    :about(tenths) => "about {(tenths + 50) / 100} in 10"
  }
}

// Returns the lowest and the highest percentage that some words stand for, in tenths.
spec fn stands_for(words: Str) -> (Int, Int)? {
  match words {
    "less than 1 in 10" => (0, 49)
    "about 1 in 10" => (50, 149)
    "about 2 in 10" => (150, 249)
    "about 3 in 10" => (250, 349)
    "about 4 in 10" => (350, 449)
    "about 5 in 10" => (450, 549)
    "about 6 in 10" => (550, 649)
    "about 7 in 10" => (650, 749)
    "about 8 in 10" => (750, 849)
    "about 9 in 10" => (850, 949)
    "more than 9 in 10" => (950, 1000)
    else => none
  }
}

pub proof fn better_odds_never_read_as_worse(worse: Percent, better: Percent) {
  require worse.rank() <= better.rank()
  claim worse.in_ten() == "none"
    or (stands_for(worse.in_ten()) is some((worse_from, _))
      and stands_for(better.in_ten()) is some((better_from, _))
      and worse_from <= better_from)
}
