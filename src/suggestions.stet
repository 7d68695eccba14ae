// The sowings that get no row in the table, but are mentioned if they do better than its best.
import parallel
import ./outlook { Outlook }
import ./plans { SingleSowing }
import ./ranking { shows_better_ignoring_seed }
import ./situation { Situation }

pub data Suggestion { sowing: SingleSowing, outlook: Outlook }

pub fn better_than(situation: Situation, chosen: Outlook) -> List<Suggestion> {
  claim every found in result { found.sowing.seeds <= situation.jar }
  claim every found in result { shows_better_ignoring_seed(found.outlook, chosen) }
  claim every found in result { found.outlook == Outlook.of_single(situation, found.sowing) }
  claim every found in result {
    plans.to_suggest(situation.jar, situation.holes).has(found.sowing)
  }

  // No sowing that does better goes unmentioned, if it can fill a hole at all.
  claim every sowing in plans.to_suggest(situation.jar, situation.holes) {
    if sowing.timing is :now or situation.late().can_help() {
      outlook = Outlook.of_single(situation, sowing)
      result.has(Suggestion { sowing, outlook }) == shows_better_ignoring_seed(outlook, chosen)
    }
  }

  worth_trying = plans.to_suggest(situation.jar, situation.holes)
    .filter(sowing => sowing.timing is :now or situation.late().can_help())
  tried = parallel.map(worth_trying, sowing => Suggestion {
    sowing,
    outlook: Outlook.of_single(situation, sowing),
  })

  tried.filter(suggestion => ranking.is_better_ignoring_seed(suggestion.outlook, chosen))
}
