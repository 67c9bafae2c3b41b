// Adds up what everyone has said about one feature.
import ../share/scale { Rating, ratings, top_mark }
import ./response { Answer, Response }

// The members who gave one rating, their points, and what those add to the score.
pub data Band { key rating: Rating, members: Int, points: Int, score: Int }

pub data Tally {
  feature_id: Text,
  score: Int = 0,
  points: Int = 0,
  raters: Int = 0,
  rating_total: Int = 0,
  complaints: Int = 0,  // How many rated it 1 or 2.
  bands: List<Band> = [],
}

fn score_of(answers: [Answer]) -> Int {
  answers.sum(answer => Int(answer.points) * (top_mark - answer.rating))
}

fn points_of(answers: [Answer]) -> Int { answers.sum(answer => Int(answer.points)) }

spec fn points_at(answers: [Answer], rating: Int) -> Int {
  answers.sum(it => if it.rating == rating { Int(it.points) } else { 0 })
}

fn band(answers: [Answer], rating: Rating) -> Band {
  claim result.rating == rating and result.members == answers.count(it => it.rating == rating)
  claim result.points == points_at(answers, rating)
  claim result.score == result.points * (5 - rating)

  alike = answers.filter(answer => answer.rating == rating)
  Band { rating, members: alike.size, points: points_of(alike), score: score_of(alike) }
}

// What one member adds to a feature's score, as the brief puts it.
spec fn contribution(response: Response, feature_id: Str) -> Int {
  if response.answer_for(feature_id) is some(answer) {
    answer.points * (5 - answer.rating)
  } else {
    0
  }
}

spec fn points_given(response: Response, feature_id: Str) -> Int {
  response.answer_for(feature_id)?.points else 0
}

// This is 0 if they didn't rate it.
spec fn rating_given(response: Response, feature_id: Str) -> Int {
  if response.answer_for(feature_id) is some(answer) { answer.rating } else { 0 }
}

spec fn members_behind(responses: [Response], id: Str, rating: Int) -> Int {
  responses.count(it => rating_given(it, id) == rating)
}

spec fn points_behind(responses: [Response], id: Str, rating: Int) -> Int {
  responses.sum(it => if rating_given(it, id) == rating { points_given(it, id) } else { 0 })
}

// Whether this row of a feature's table adds up just the members who gave it `rating`.
spec fn Band.adds_up(self, responses: [Response], id: Str, rating: Int) -> Bool {
  @rating == rating
    and @members == members_behind(responses, id, rating)
    and @points == points_behind(responses, id, rating)
    and @score == @points * (5 - rating)
}

// Whether every figure in this tally is right for these responses.
pub spec fn Tally.adds_up(self, responses: [Response]) -> Bool {
  id = @feature_id
  @score == responses.sum(it => contribution(it, id))
    and @points == responses.sum(it => points_given(it, id))
    and @raters == responses.count(it => rating_given(it, id) > 0)
    and @rating_total == responses.sum(it => rating_given(it, id))
    and @complaints == responses.count(it => 1 <= rating_given(it, id) <= 2)
    and @bands.size == 5
    and every i in 0..5 { @bands[i].adds_up(responses, id, i + 1) }
}

pub fn add_up(responses: [Response], feature_id: Str) -> Tally {
  claim result.feature_id == feature_id and result.adds_up(responses)

  // However many complain, a feature can't score more than the points behind it allow.
  claim 0 <= result.score <= 4 * result.points

  // The average is never off the chart's scale, and a feature that has no dot has no points.
  claim result.raters <= result.rating_total <= 5 * result.raters
  claim result.points <= 20 * result.raters

  var answers = List<Answer>()
  for done, response in responses {
    invariant score_of(answers) == responses[..done].sum(it => contribution(it, feature_id))
    invariant points_of(answers) == responses[..done].sum(it => points_given(it, feature_id))
    invariant answers.sum(it => Int(it.rating))
      == responses[..done].sum(it => rating_given(it, feature_id))
    invariant every rating in 1..=5 {
      answers.count(it => it.rating == rating)
          == members_behind(responses[..done], feature_id, rating)
        and points_at(answers, rating) == points_behind(responses[..done], feature_id, rating)
    }

    if response.answer_for(feature_id) is some(answer) { answers.push(answer) }
  }

  Tally {
    feature_id,
    score: score_of(answers),
    points: points_of(answers),
    raters: answers.size,
    rating_total: answers.sum(answer => Int(answer.rating)),
    complaints: answers.count(answer => answer.rating <= 2),
    bands: ratings.map(rating => band(answers, rating)),
  }
}

// A feature's table never disagrees with the totals above it.
pub proof fn table_matches_totals(tally: Tally, responses: [Response]) {
  require tally.adds_up(responses)

  claim tally.bands.sum(it => it.members) == tally.raters
  claim tally.bands.sum(it => it.points) == tally.points
  claim tally.bands.sum(it => it.score) == tally.score

  each_rater_is_in_one_row(responses, tally.feature_id)
}

proof fn each_rater_is_in_one_row(responses: [Response], id: Str) {
  claim responses.count(it => rating_given(it, id) > 0)
    == [1, 2, 3, 4, 5].sum(rating => members_behind(responses, id, rating))
  claim responses.sum(it => points_given(it, id))
    == [1, 2, 3, 4, 5].sum(rating => points_behind(responses, id, rating))
  claim responses.sum(it => contribution(it, id))
    == [1, 2, 3, 4, 5].sum(rating => points_behind(responses, id, rating) * (5 - rating))

  if responses.size > 0 {
    each_rater_is_in_one_row(responses[..responses.size - 1], id)
  }
}

// One response adds from 0 to 80 to a score. This doesn't limit how many accounts a person has.
pub proof fn one_voice_each(response: Response, feature_id: Str) {
  claim 0 <= contribution(response, feature_id) <= 80
}

// Responses are saved in the order of their members' ids, so the order mustn't show in a tally.
pub proof fn order_is_hidden(a: Tally, b: Tally, responses: [Response], shuffled: [Response]) {
  require is_permutation(responses, shuffled)
  require a.feature_id == b.feature_id and a.adds_up(responses) and b.adds_up(shuffled)

  // This also fails if a Tally is given a field that `adds_up` leaves out.
  claim a == b

  id = a.feature_id
  prove every rating in 1..=5 {
    members_behind(responses, id, rating) == members_behind(shuffled, id, rating)
      and points_behind(responses, id, rating) == points_behind(shuffled, id, rating)
  }

  prove every i in 0..5 { a.bands[i] == b.bands[i] }
}
