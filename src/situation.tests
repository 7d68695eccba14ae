// Returns the situation after a test of 20 seeds, with none of the optional figures entered.
pub fn of_twenty(sprouted: Size, jar: Size, holes: Holes, survival: Chance) -> Situation {
  cloth = SproutTest { sprouted, tested: 20 }
  Situation { cloth, jar, holes, survival, enough: default_enough(holes) }
}

test default_enough {
  1   => 1
  4   => 4
  5   => 4
  99  => 80
  100 => 80
}
