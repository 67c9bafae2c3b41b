// Adds up what everyone has said about one feature.
import ../share/scale { Rating, ratings, top_mark }
import ./response { Answer, Response }

// The members who gave one rating, their points, and what those add to the score.
pub data Band { key rating: Rating, members: Int, points: Int, score: Int }

pub data Tally {
  feature_id: Text,
  score: Int = 0,
  points: Int = 0,
  raters: Int = 0,
  rating_total: Int = 0,
  complaints: Int = 0,  // How many rated it 1 or 2.
  bands: List<Band> = [],
}

fn score_of(answers: [Answer]) -> Int {
  answers.sum(answer => Int(answer.points) * (top_mark - answer.rating))
}

fn points_of(answers: [Answer]) -> Int { answers.sum(answer => Int(answer.points)) }

fn band(answers: [Answer], rating: Rating) -> Band {
  alike = answers.filter(answer => answer.rating == rating)
  Band { rating, members: alike.size, points: points_of(alike), score: score_of(alike) }
}

// What one member adds to a feature's score, as the brief puts it.
spec fn contribution(response: Response, feature_id: Str) -> Int {
  if response.answer_for(feature_id) is some(answer) {
    answer.points * (5 - answer.rating)
  } else {
    0
  }
}

spec fn points_given(response: Response, feature_id: Str) -> Int {
  response.answer_for(feature_id)?.points else 0
}

pub fn add_up(responses: [Response], feature_id: Str) -> Tally {
  claim result.score == responses.sum(response => contribution(response, feature_id))
  claim result.points == responses.sum(response => points_given(response, feature_id))

  // However many complain, a feature can't score more than the points behind it allow.
  claim 0 <= result.score <= 4 * result.points

  var answers = List<Answer>()
  for done, response in responses {
    invariant score_of(answers) == responses[..done].sum(it => contribution(it, feature_id))
    invariant points_of(answers) == responses[..done].sum(it => points_given(it, feature_id))

    if response.answer_for(feature_id) is some(answer) { answers.push(answer) }
  }

  Tally {
    feature_id,
    score: score_of(answers),
    points: points_of(answers),
    raters: answers.size,
    rating_total: answers.sum(answer => Int(answer.rating)),
    complaints: answers.count(answer => answer.rating <= 2),
    bands: ratings.map(rating => band(answers, rating)),
  }
}

// No member can shout down the others: a response adds from 0 to 80 to a score.
pub proof fn one_voice_each(response: Response, feature_id: Str) {
  claim 0 <= contribution(response, feature_id) <= 80
}
