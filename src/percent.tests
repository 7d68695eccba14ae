fn rounded(chance: F64) -> Text { Percent.of_chance(chance).text() }

test rounded {
  0.0     => "under 0.1%"
  0.00049 => "under 0.1%"
  0.00051 => "0.1%"
  0.5     => "50.0%"
  0.99949 => "99.9%"
  0.99951 => "over 99.9%"
  1.0     => "over 99.9%"
}

test "every chance between the two ends is shown with its own digits" {
  for tenths in 1..1000 {
    expect Percent.about(tenths).text() == "{(F64(tenths) / 10.0).to_fixed(1)}%"
  }
}
