// What one member has said. A Response that shouldn't count can't be made, saved or loaded.
import ../share/scale { Points, Rating, budget }

// Points only come with a rating, so they can't be on a feature that wasn't rated.
pub data Answer { feature_id: Text, rating: Rating, points: Points }

pub data Response { answers: List<Answer>, saved_at: Moment }
  where answers.sum(answer => Int(answer.points)) == budget and has_no_repeats(answers)

pub fn has_no_repeats(answers: [Answer]) -> Bool {
  answers.all(answer => answers.count(other => other.feature_id == answer.feature_id) == 1)
}

pub fn Response.answer_for(self, feature_id: Str) -> Answer? {
  @answers.first_where(answer => answer.feature_id == feature_id)
}
