// The ways to divide a jar of seed between the first sowing and the gaps. Everything here is
// counted in whole seeds, and nothing depends on chance.

pub const max_holes = 1_000_000

// The most seeds that a hole gets in a plan's first sowing, and in each of the suggested sowings.
const max_per_hole_at_first = 3
const max_per_hole_if_thick = 6
const max_per_hole_if_waiting = 3

// A plan's limit for a gap is the usual one, unless a higher one does better.
pub const usual_gap_limit = 3
const max_gap_limit = 6

const max_per_hole_in_any_sowing = max(
  max(max_per_hole_at_first, max_gap_limit),
  max(max_per_hole_if_thick, max_per_hole_if_waiting),
)

pub type Holes = Int where 1 <= it <= max_holes

// The most seeds that a plan puts in one gap.
pub type GapLimit = Int where usual_gap_limit <= it <= max_gap_limit

// Some holes that each get the same number of seeds.
pub data Group { holes: Size, seeds_each: Size }

// Seeds that are spread over holes as evenly as they can be.
pub data Sowing { holes: Size, seeds: Size } where seeds <= max_per_hole_in_any_sowing * holes

// Returns the holes that get fewer seeds, and then those that get one more, which may be none.
pub fn Sowing.groups(self) -> (Group, Group) {
  claim result.0.holes + result.1.holes == @holes
  claim result.0.holes * result.0.seeds_each + result.1.holes * result.1.seeds_each == @seeds
  claim result.1.seeds_each == result.0.seeds_each + 1
  claim every limit in 3..=6 {
    if @seeds <= limit * @holes {
      result.0.seeds_each <= limit and (result.1.seeds_each <= limit or result.1.holes == 0)
    }
  }

  (seeds_each, left_over) = if @holes == 0 { (0, 0) } else { (@seeds / @holes, @seeds % @holes) }
  (
    Group { holes: @holes - left_over, seeds_each },
    Group { holes: left_over, seeds_each: seeds_each + 1 },
  )
}

pub type Plan {
  pub readonly first: Sowing,
  pub readonly held_back: Size,
  pub readonly gap_limit: GapLimit = usual_gap_limit,
}
  claim 1 <= @first.holes <= max_holes
  claim @first.seeds <= 3 * @first.holes
  claim @held_back <= @gap_limit * @first.holes
  // Seed is held back only after every hole has had the same number.
  claim @held_back == 0 or @first.seeds % @first.holes == 0

// Returns the most seed that the plan can use, in both sowings together.
pub fn Plan.seeds_needed(self) -> Int { @first.seeds + @held_back }

// Returns the later sowing, once it's known how many holes the first one left empty.
pub fn Plan.refill(self, gaps: Size) -> Sowing {
  claim result.holes == gaps
  claim result.seeds == min(@held_back, @gap_limit * gaps)

  Sowing { holes: gaps, seeds: min(@held_back, @gap_limit * gaps) }
}

// With a number of gaps in this range, each gap gets `seeds_each`. If the band offers more, what
// remains adds one more seed to as many gaps as it can.
pub data Band { fewest_gaps: Int, most_gaps: Int, seeds_each: SeedsEach, offers_more: Bool }

pub type SeedsEach = Int where 0 <= it <= max_gap_limit

// Restates `refill` as a short list to follow in the field.
pub fn Plan.bands(self) -> List<Band> {
  claim every band in result {
    every gaps in band.fewest_gaps..=band.most_gaps {
      band.seeds_each <= @gap_limit
        and band.seeds_each * gaps <= @held_back
        and (band.seeds_each == @gap_limit or (band.seeds_each + 1) * gaps > @held_back)
    }
  }

  // A further seed is offered just when some number of gaps in the range would get one.
  claim every band in result {
    band.offers_more == any gaps in band.fewest_gaps..=band.most_gaps {
      min(@held_back, @gap_limit * gaps) > band.seeds_each * gaps
    }
  }

  claim every gaps in 1..=@first.holes {
    result.any(band => band.fewest_gaps <= gaps <= band.most_gaps)
  }

  // No number of gaps is on two lines, and no line is for more gaps than there are holes.
  claim every band in result { 1 <= band.fewest_gaps <= band.most_gaps <= @first.holes }
  claim every index in 1..result.size { result[index - 1].most_gaps < result[index].fewest_gaps }

  var bands = List<Band>(), fewest_gaps = 1
  for seeds_each in reverse 0..=@gap_limit {
    most_gaps = if seeds_each == 0 {
      @first.holes
    } else {
      min(@held_back / seeds_each, @first.holes)
    }

    if fewest_gaps <= most_gaps {
      // The fewest gaps leave the most seed over.
      offers_more = seeds_each < @gap_limit and seeds_each * fewest_gaps < @held_back
      bands.push(Band { fewest_gaps, most_gaps, seeds_each, offers_more })
    }

    fewest_gaps = most_gaps + 1
  }

  bands
}

// Lists the table's plans, from the lightest first sowing to the heaviest, each with the usual
// limit for a gap. It's empty if the jar is.
pub fn for_the_table(jar: Size, holes: Holes) -> List<Plan> {
  claim every plan in result { plan.first.holes == holes and plan.gap_limit == 3 }
  claim every plan in result { plan.first.seeds <= 3 * holes }
  claim every plan in result { plan.first.seeds + plan.held_back <= jar }
  claim result.is_empty() == (jar == 0)

  // One, two and three per hole are all compared, as far as the jar goes. So is filling the gaps
  // after each, if any seed is left.
  claim every per_hole in 1..=3 {
    if jar > 0 {
      offers(result, sown: min(per_hole * holes, jar), held_back: 0)
    }
  }

  claim every per_hole in 1..=3 {
    if jar > per_hole * holes {
      offers(result, sown: per_hole * holes, held_back: min(jar - per_hole * holes, 3 * holes))
    }
  }

  // No hole is left unsown while there's seed for it.
  claim every plan in result { plan.first.seeds >= min(holes, jar) }

  // The order settles ties, and no plan is listed twice.
  claim every index in 1..result.size { is_lighter(result[index - 1], result[index]) }

  if jar == 0 { return [] }

  var plans = List<Plan>()
  for per_hole in 1..=max_per_hole_at_first {
    first = Sowing { holes, seeds: min(per_hole * holes, jar) }
    plans.push(Plan { first, held_back: 0 })
    if first.seeds == jar { break }

    plans.push(Plan { first, held_back: min(jar - first.seeds, usual_gap_limit * holes) })
  }

  plans
}

spec fn offers(plans: [Plan], sown: Int, held_back: Int) -> Bool {
  any plan in plans { plan.first.seeds == sown and plan.held_back == held_back }
}

spec fn is_lighter(plan: Plan, other: Plan) -> Bool {
  plan.first.seeds < other.first.seeds
    or (plan.first.seeds == other.first.seeds and plan.held_back < other.held_back)
}

// Lists this plan with each limit for a gap, from the smallest. A plan that fills no gaps has only
// itself.
pub fn Plan.with_each_limit(self, jar: Size) -> List<Plan> {
  proved require @first.seeds + @held_back <= jar
  claim every plan in result {
    plan.first == @first and plan.first.seeds + plan.held_back <= jar
  }

  claim if @held_back == 0 { result == [self] } else { result.size == 4 }
  claim if @held_back > 0 {
    every index, plan in result {
      plan.gap_limit == 3 + index
        and plan.held_back == min(jar - @first.seeds, plan.gap_limit * @first.holes)
    }
  }

  if @held_back == 0 { return [self] }

  var plans = List<Plan>()
  for gap_limit in usual_gap_limit..=max_gap_limit {
    held_back = min(jar - @first.seeds, gap_limit * @first.holes)
    plans.push(Plan { first: @first, held_back, gap_limit })
  }

  plans
}

// Whatever comes up, the seeds that go into the ground were all in the jar.
pub proof fn never_overdraws_the_jar(jar: Size, holes: Holes, gaps: Size) {
  claim every listed in for_the_table(jar, holes) {
    every plan in listed.with_each_limit(jar) {
      seeds_in(plan.first.groups()) + seeds_in(plan.refill(gaps).groups()) <= jar
    }
  }
}

spec fn seeds_in(groups: (Group, Group)) -> Int {
  groups.0.holes * groups.0.seeds_each + groups.1.holes * groups.1.seeds_each
}

pub type Timing = now | later

// The only sowing of a season, over the whole field. Unlike a plan, it fills no gaps.
pub data SingleSowing { timing: Timing, holes: Holes, seeds: Size }
  where seeds <= max_per_hole_in_any_sowing * holes

pub fn SingleSowing.spread(self) -> Sowing { Sowing { holes: @holes, seeds: @seeds } }

// Lists the sowings that may be suggested: a thicker one than any in the table, and then waiting.
pub fn to_suggest(jar: Size, holes: Holes) -> List<SingleSowing> {
  claim every sowing in result { sowing.holes == holes and sowing.seeds <= jar }
  claim result.size == if jar > 3 * holes { 2 } else { 1 }
  claim if jar > 3 * holes {
    result[0].timing is :now and result[0].seeds == min(jar, 6 * holes)
  }

  claim result.last() is some(last) and last.timing is :later and last.seeds == min(jar, 3 * holes)

  thick = SingleSowing { timing: :now, holes, seeds: min(jar, max_per_hole_if_thick * holes) }
  waiting = SingleSowing { timing: :later, holes, seeds: min(jar, max_per_hole_if_waiting * holes) }
  if jar > max_per_hole_at_first * holes { [thick, waiting] } else { [waiting] }
}
