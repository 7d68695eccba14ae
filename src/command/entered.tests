// How the figures that were entered are read and repeated.
import server/scenarios
import ../main { field, run, success, usual_report }

with scenarios

test "repeats the numbers that were entered, and plans for those" {
  printed =
    run("--sprouted 1 --tested 1 --seeds 1001 --holes 1000 --survival 62.5% --enough 1").stdout
  expect printed.starts_with("""
    Test: 1 of 1 seed sprouted.
    The chance that a seed from the jar sprouts is 66.7%.
    Nine times in ten, the jar's true rate is between 22.4% and 97.5%.

    Field: 1,000 holes, where 62.5% of sprouts survive.
    Jar: 1,001 seeds.
    Enough: 1 filled hole.
    """)
  expect printed.ends_with("\nOdds of at least 1 filled hole: over 99.9%.\n")
  expect run("{field} --survival -0%").stdout.contains(" where 0% of sprouts survive.")
}

test "a repeated option takes its last value" {
  expect run("--holes 2000000 {field} --survival 10% --survival 70%") == success(usual_report)
}

test "repeats the last of each late figure, even one that changes nothing" {
  late = "--late-chance 5% --late-survival 5% --late-chance 1 --late-survival 0.7"
  lines = "Late sprouts: 70% survive.\nChance that the gaps can be sown: 100%.\n"
  expect run("{field} --survival 70% {late}")
    == success(usual_report.replace("Jar: ", "{lines}Jar: "))
}

test "a survival next to 0% or 100% isn't repeated as either" {
  expect run("{field} --survival 1e-14").stdout
    .contains(" where under 0.0000000001% of sprouts survive.")
  expect run("{field} --survival 99.999999999999%").stdout
    .contains(" where over 99.9999999999% of sprouts survive.")
}

test "a late figure next to 0% or 100% isn't repeated as either" {
  late = "--late-survival 1e-14 --late-chance 99.999999999999%"
  expect run("{field} --survival 70% {late}").stdout.contains("""
    Late sprouts: under 0.0000000001% survive.
    Chance that the gaps can be sown: over 99.9999999999%.
    """)
}
