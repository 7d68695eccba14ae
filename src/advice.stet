// Works out all the advice for a household. report.stet puts it into words.
import ./comparison
import ./outlook { Row }
import ./ranking
import ./risk { Risk }
import ./situation { Situation }
import ./suggestions { Suggestion }

pub type Advice =
  | follow(Recommendation)
  | nothing_to_sow  // The jar is empty.
  | wait            // Only late sprouts would survive.
  | keep_the_seed   // No sprout would survive.

pub data Recommendation {
  rows: List<Row>,
  chosen: Size,  // This is a position in `rows`.
  risk: Risk?,
  suggestions: List<Suggestion>,
} where chosen < rows.size

pub fn Recommendation.chosen_row(self) -> Row { @rows[@chosen] }

pub fn advise(situation: Situation) -> Advice {
  claim (result is :follow(_)) == (situation.jar > 0 and situation.survival > 0.0)
  claim if result is :follow(recommendation) { recommendation == recommend(situation) }

  if situation.jar == 0 { return :nothing_to_sow }
  if situation.survival > 0.0 { return :follow(recommend(situation)) }
  if situation.late().can_help() { :wait } else { :keep_the_seed }
}

pub fn recommend(situation: Situation) -> Recommendation {
  require situation.jar > 0 and situation.survival > 0.0

  // The risk and the suggestions belong to the best row of this household's table.
  claim result.rows == comparison.compare(situation)
  claim result.chosen == ranking.choose(result.rows)
  claim result.risk == risk.of_holding_back(situation, result.rows, result.chosen)
  claim result.suggestions == suggestions.better_than(situation, result.rows[result.chosen].outlook)

  rows = comparison.compare(situation)
  chosen = ranking.choose(rows)
  Recommendation {
    risk: risk.of_holding_back(situation, rows, chosen),
    suggestions: suggestions.better_than(situation, rows[chosen].outlook),
    rows,
    chosen,
  }
}
