import ./binomial

// The field is small, to keep this quick. Everything else may be any size that the options allow.
test "any situation gets a report, which never promises enough holes" (
  cloth: SproutTest,
  jar: Size,
  extra_holes: u8,
  spare_holes: u8,
  survival: binomial.Chance,
) {
  holes = 1 + Int(extra_holes)
  enough = max(holes - spare_holes, 1)
  printed = report(Situation { cloth, jar, holes, survival, enough })
  for line in printed.lines().filter(line => not line.starts_with("Field:")) {
    expect not line.contains("100%") and not line.contains("100.0%")
  }
}
