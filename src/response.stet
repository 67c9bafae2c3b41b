// What one member has said. A Response that shouldn't count can't be made, saved or loaded.
import ../share/scale { Points, Rating, budget }

// Points only come with a rating, so they can't be on a feature that wasn't rated.
pub data Answer { feature_id: Text, rating: Rating, points: Points }

// It counts only in `round`. One that was saved before there were rounds belongs to the first.
pub data Response { answers: List<Answer>, saved_at: Moment, round: Int = 1 }
  where answers.sum(answer => Int(answer.points)) == budget and has_no_repeats(answers)

// The brief's numbers, so that neither the `where` nor the scales can be loosened unnoticed.
pub proof fn every_response_counts(response: Response) {
  claim response.answers.sum(answer => Int(answer.points)) == 20
  claim response.answers.all_distinct(answer => answer.feature_id)
  claim every answer in response.answers { 1 <= answer.rating <= 5 and answer.points >= 0 }
}

pub fn has_no_repeats(answers: [Answer]) -> Bool {
  claim result == answers.all_distinct(answer => answer.feature_id)

  answers.all(answer => answers.count(other => other.feature_id == answer.feature_id) == 1)
}

pub fn Response.answer_for(self, feature_id: Str) -> Answer? {
  // The tally and its claim both call this, so only these would notice a mistake in it.
  claim if result is some(found) { @answers.has(found) and found.feature_id == feature_id }
  claim if result is none {
    every answer in @answers { answer.feature_id != feature_id }
  }

  // So no answer is hidden behind another for the same feature.
  claim every answer in @answers {
    if answer.feature_id == feature_id { result == answer }
  }

  @answers.first_where(answer => answer.feature_id == feature_id)
}
