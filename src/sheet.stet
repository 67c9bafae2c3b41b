// A response as a member fills it in, and the check that decides whether it counts.
import calls
import ../share/scale { Points, Rating, budget }
import ./response { Answer, Response, has_no_repeats }

// `rating` is none for a feature that the member doesn't use. The name is here so that a rating
// can't be saved for a feature that was renamed while the form was open.
pub data Line { key feature_id: Text, name: Text, rating: Rating? = none, points: Points = 0 }

pub data Sheet { lines: List<Line> }

fn Line.answer(self) -> Answer? {
  Answer { feature_id: @feature_id, rating: try @rating, points: @points }
}

// What the member has said: an answer for each line that has a rating.
pub fn Sheet.answers(self) -> List<Answer> { @lines.filter_map(line => line.answer()) }

// Returns the response that a sheet makes, or tells the member why it doesn't count.
pub fn Sheet.to_response(self, now: Moment) -> Response {
  spec only_on_rated = every line in @lines { line.points == 0 or line.rating is not none }
  claim succeeds
    == (only_on_rated and @answers().sum(it => Int(it.points)) == 20 and has_no_repeats(@answers()))
  claim if succeeds { result.answers == @answers() }

  if @lines.first_where(line => line.rating is none and line.points > 0) is some(unrated) {
    fail calls.invalid(
      "You've put points on {unrated.name} without rating it. Rate it, or move them."
    )
  }

  answers = @answers()
  if not has_no_repeats(answers) { fail calls.invalid("Rate each feature only once.") }

  spent = answers.sum(answer => Int(answer.points))
  if spent != budget {
    fail calls.invalid("Spend exactly {budget} points. You've spent {spent}.")
  }

  Response { answers, saved_at: now }
}
