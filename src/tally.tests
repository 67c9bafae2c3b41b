// A response with this to say of the showers, which puts its other points on parking.
fn showers(rating: Rating, points: Int) -> Response {
  answers: List<Answer> = [
    Answer { feature_id: "parking", rating: 4, points: 20 - points },
    Answer { feature_id: "showers", rating, points },
  ]

  Response { answers, saved_at: Moment.epoch() }
}

test "each member's points are multiplied by their own shortfall, and not the average" {
  tally = add_up([showers(1, 10), showers(5, 20), showers(3, 4), showers(1, 0)], "showers")
  expect tally.score == 48 and tally.points == 34
  expect tally.raters == 4 and tally.rating_total == 10 and tally.complaints == 2
  expect tally.bands.map(it => (it.members, it.points, it.score))
    == [(2, 10, 40), (0, 0, 0), (1, 4, 8), (0, 0, 0), (1, 20, 0)]
}

test "a feature that nobody has rated has nothing" {
  tally = add_up([showers(1, 10)], "sauna")
  expect tally.score == 0 and tally.points == 0 and tally.raters == 0
}
