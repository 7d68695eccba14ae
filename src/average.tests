fn rounded(mean: F64) -> Text { Average.of_mean(mean, most: 100_000).text() }

test rounded {
  0.0                => "0.0"
  0.049              => "0.0"
  0.05               => "0.1"
  99.96              => "100.0"
  35_001.0499999     => "35,001.0"
  35_001.04999999999 => "35,001.1"
}
