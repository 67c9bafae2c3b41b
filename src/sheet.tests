fn sheet_of(marks: [(Rating?, Points)]) -> Sheet {
  var lines = List<Line>()
  for i, (rating, points) in marks {
    lines.push(Line { feature_id: "{i}", name: "Court {i}", rating, points })
  }

  Sheet { lines }
}

test "a sheet counts only if it spends exactly twenty points" {
  (first, second) = (each(0..=20), each(0..=20))
  sheet = sheet_of([(some(1), first), (some(5), second)])
  expect (sheet.to_response(Moment.epoch(), round: 1) fails _) == (first + second != 20)
}

test "an empty sheet doesn't count" {
  expect sheet_of([]).to_response(Moment.epoch(), round: 1) fails e
    and e.message == "Spend exactly 20 points. You've spent 0."
}

test "points on an unrated feature are refused, and not just dropped" {
  sheet = sheet_of([(some(3), each(19, 20)), (none, 1)])
  expect sheet.to_response(Moment.epoch(), round: 1) fails e
    and e.message.contains("Court 1 without rating")
}

test "a rating with no points is kept, and an unused feature is left out" {
  sheet = sheet_of([(some(1), 0), (none, 0), (some(4), 20)])
  expect sheet.to_response(Moment.epoch(), round: 1).answers == [
    Answer { feature_id: "0", rating: 1, points: 0 },
    Answer { feature_id: "2", rating: 4, points: 20 },
  ]
}

test "a feature can't be rated twice" {
  line = Line { feature_id: "showers", name: "Showers", rating: 1, points: 10 }
  expect Sheet { lines: [line, line] }.to_response(Moment.epoch(), round: 1) fails e
    and e.message == "Rate each feature only once."
}

test "a repeat is found wherever it is, and whatever it says" {
  var sheet = sheet_of([(some(1), 20), (some(3), 0), (none, 0), (some(5), 0)])
  (first, second) = each((0, 1), (0, 3), (1, 3))
  sheet.lines[second].feature_id = "{first}"
  expect sheet.to_response(Moment.epoch(), round: 1) fails e
    and e.message == "Rate each feature only once."
}
