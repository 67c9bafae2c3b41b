fn tally_of(feature_id: Str, score: Int = 0, points: Int = 0, marks: [Int] = []) -> Tally {
  Tally { feature_id, score, points, raters: marks.size, rating_total: marks.sum() }
}

expect rank([]).is_empty()

test "equal scores share a place, and the next place is skipped" {
  ranked = rank([tally_of("a", 5), tally_of("c", 30), tally_of("b", 30), tally_of("d", 31)])
  expect ranked.map(it => "{it.place}{it.tally.feature_id}") == ["1d", "2c", "2b", "4a"]
}

test "an even share is important, and an average of 3.5 is liked" {
  ranked = rank([
    tally_of("a", points: 8, marks: [3, 4]),
    tally_of("b", points: 25, marks: [3, 3, 4]),
    tally_of("c", points: 7, marks: [1]),
    tally_of("d", points: 0, marks: [5]),
    tally_of("e"),
  ])

  expect ranked.map(it => it.verdict) == [:valued, :problem, :gripe, :fine, :unrated]
}

test "a feature with no points isn't important, even if the rest have none either" {
  expect rank([tally_of("a", marks: [1])])[0].verdict is :gripe
}
