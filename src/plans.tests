pub fn plans_with_every_limit(jar: Size, holes: Holes) -> List<Plan> {
  for_the_table(jar, holes).flat_map(plan => plan.with_each_limit(jar))
}

// Returns the seeds that each plan sows first and holds back.
fn splits(jar: Size, holes: Holes) -> List<(Int, Int)> {
  for_the_table(jar, holes).map(plan => (Int(plan.first.seeds), Int(plan.held_back)))
}

test "a full jar allows one, two or three per hole, with or without a later sowing" {
  expect splits(35, 10) == [(10, 0), (10, 25), (20, 0), (20, 15), (30, 0), (30, 5)]
}

test "no more is held back than the gaps could take" {
  expect splits(1000, 10) == [(10, 0), (10, 30), (20, 0), (20, 30), (30, 0), (30, 30)]
}

test "a jar that runs out is spread over the field" {
  expect splits(25, 10) == [(10, 0), (10, 15), (20, 0), (20, 5), (25, 0)]
  expect splits(20, 10) == [(10, 0), (10, 10), (20, 0)]
  expect splits(10, 10) == [(10, 0)]
  expect splits(7, 10) == [(7, 0)]
  expect splits(0, 10) == []
}

// Returns when each sowing that may be suggested for ten holes is made, and its seeds.
fn suggested(jar: Size) -> List<(Timing, Int)> {
  to_suggest(jar, 10).map(sowing => (sowing.timing, Int(sowing.seeds)))
}

test suggested {
  7    => [(:later, 7)]
  30   => [(:later, 30)]
  31   => [(:now, 31), (:later, 30)]
  1000 => [(:now, 60), (:later, 30)]
}

test "a sowing is spread evenly" {
  expect Sowing { holes: 10, seeds: 23 }.groups()
    == (Group { holes: 7, seeds_each: 2 }, Group { holes: 3, seeds_each: 3 })
  expect Sowing { holes: 10, seeds: 4 }.groups()
    == (Group { holes: 6, seeds_each: 0 }, Group { holes: 4, seeds_each: 1 })
}

test "the gaps share what was held back, up to three each" {
  plan = for_the_table(25, 10)[1]
  expect plan.refill(0) == Sowing { holes: 0, seeds: 0 }
  expect plan.refill(4) == Sowing { holes: 4, seeds: 12 }
  expect plan.refill(10) == Sowing { holes: 10, seeds: 15 }
}

// Returns each limit for one of the plans in ten holes, and the seed that it holds back.
fn reserves(jar: Size, position: Size) -> List<(Int, Int)> {
  for_the_table(jar, 10)[position]
    .with_each_limit(jar)
    .map(plan => (Int(plan.gap_limit), Int(plan.held_back)))
}

test "each limit holds back what's left, up to that limit for each hole" {
  expect reserves(jar: 1000, position: 5) == [(3, 30), (4, 40), (5, 50), (6, 60)]
  expect reserves(jar: 65, position: 3) == [(3, 30), (4, 40), (5, 45), (6, 45)]
  expect reserves(jar: 11, position: 1) == [(3, 1), (4, 1), (5, 1), (6, 1)]
}

test "a plan that fills no gaps has no other limits" {
  expect reserves(jar: 1000, position: 0) == [(3, 0)]
  expect reserves(jar: 25, position: 4) == [(3, 0)]
}

test "with a higher limit, the same seed goes deeper into a few gaps" {
  up_to_five = for_the_table(25, 10)[1].with_each_limit(25)[2]
  expect up_to_five.refill(2) == Sowing { holes: 2, seeds: 10 }
  expect up_to_five.refill(4) == Sowing { holes: 4, seeds: 15 }
}

test "exactly one band has each number of gaps, and it agrees with the later sowing" {
  holes = each(1..9)
  jar = each(1..75)
  for plan in plans_with_every_limit(jar, holes) {
    for gaps in 1..=holes {
      matching = plan.bands().filter(band => band.fewest_gaps <= gaps <= band.most_gaps)
      expect matching.map(band => band.seeds_each) == [plan.refill(gaps).groups().0.seeds_each]
    }
  }
}
