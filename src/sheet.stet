// A response as a member fills it in, and the check that decides whether it counts.
import calls
import ../share/scale { Points, Rating, budget }
import ./response { Answer, Response, has_no_repeats }

// `rating` is none for a feature that the member doesn't use. The name is here so that a rating
// can't be saved for a feature that was renamed while the form was open.
pub data Line { key feature_id: Text, name: Text, rating: Rating? = none, points: Points = 0 }

// The server ignores `typed_over`, and always sends it blank. It's for site/src/save_stop.stet, and
// is here because only what's in a draft is kept with the entries through a reload.
pub data Sheet { lines: List<Line>, typed_over: Text = "" }

fn Line.answer(self) -> Answer? {
  Answer { feature_id: @feature_id, rating: try @rating, points: @points }
}

// What the member has said: an answer for each line that has a rating.
pub fn Sheet.answers(self) -> List<Answer> {
  claim @says(result)
  claim every answer in result {
    any line in @lines {
      line.feature_id == answer.feature_id and line.rating is not none
    }
  }

  claim result.sum(it => Int(it.points))
    == @lines.sum(it => if it.rating is none { 0 } else { Int(it.points) })

  @lines.filter_map(line => line.answer())
}

// Whether these are the sheet's rated lines, in order, with nothing added, dropped or changed.
pub spec fn Sheet.says(self, answers: [Answer]) -> Bool {
  answers.map(it => (it.feature_id, some(it.rating), it.points))
    == @lines.filter(it => it.rating is not none).map(it => (it.feature_id, it.rating, it.points))
}

// The brief's rule for a response that counts. It goes by the lines alone, so that it shares no
// helper with the check below.
pub spec fn Sheet.counts(self) -> Bool {
  only_on_rated = every line in @lines { line.points == 0 or line.rating is not none }
  none_rated_twice = @lines.filter(it => it.rating is not none).all_distinct(it => it.feature_id)
  @lines.sum(line => Int(line.points)) == 20 and only_on_rated and none_rated_twice
}

// Returns the response that a sheet makes, or tells the member why it doesn't count.
pub fn Sheet.to_response(self, now: Moment, round: Int) -> Response {
  claim succeeds == @counts()
  claim never panics  // So a sheet that doesn't count gets a reason, and not a crash.
  claim if succeeds { result.answers == @answers() }
  claim if succeeds {
    @says(result.answers) and result.saved_at == now and result.round == round
  }

  if @lines.first_where(line => line.rating is none and line.points > 0) is some(unrated) {
    fail calls.invalid(
      "You've put points on {unrated.name} without rating it. Rate it, or move them."
    )
  }

  answers = @answers()
  if not has_no_repeats(answers) { fail calls.invalid("Rate each feature only once.") }

  spent = answers.sum(answer => Int(answer.points))
  if spent != budget {
    fail calls.invalid("Spend exactly {budget} points. You've spent {spent}.")
  }

  Response { answers, saved_at: now, round }
}
