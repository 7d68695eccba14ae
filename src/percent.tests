fn rounded(chance: F64) -> Text { Percent.of_chance(chance).text() }

test rounded {
  0.0     => "under 0.1%"
  0.00049 => "under 0.1%"
  0.00051 => "0.1%"
  0.5     => "50.0%"
  0.99949 => "99.9%"
  0.99951 => "over 99.9%"
  1.0     => "over 99.9%"
}

test "every chance between the two ends is shown with its own digits" {
  for tenths in 1..1000 {
    expect Percent.about(tenths).text() == "{(F64(tenths) / 10.0).to_fixed(1)}%"
  }
}

fn rounded_in_ten(chance: F64) -> Text { Percent.of_chance(chance).in_ten() }

test rounded_in_ten {
  0.0     => "less than 1 in 10"
  0.04949 => "less than 1 in 10"
  0.04951 => "about 1 in 10"
  0.649   => "about 6 in 10"
  0.6496  => "about 7 in 10"
  0.65    => "about 7 in 10"
  0.94949 => "about 9 in 10"
  0.94951 => "more than 9 in 10"
  1.0     => "more than 9 in 10"
}

expect Percent.impossible.in_ten() == "none"

test "every chance in ten can be checked against the percentage that's shown" {
  for tenths in 1..1000 {
    chance = Percent.about(tenths)
    shown = chance.text().trim_suffix("%").to_float() else panic("this isn't a percentage")
    expect chance.in_ten() == match (shown / 10.0).round().to_int() {
      some(0) => "less than 1 in 10"
      some(10) => "more than 9 in 10"
      some(count) => "about {count} in 10"
      none => panic("a percentage is finite")
    }
  }
}
