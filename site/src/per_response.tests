import ../../src/results { Baseline }

// In the round before, the showers scored 1 from 4 responses.
fn line_for(feature_id: Str, score: Int, response_count: Int, raters: Int = 1) -> Text? {
  previous = Baseline { response_count: 4, scores: Map.of([Text("showers")], id => (id, 1)) }
  results = Results { round: 2, response_count, entries: [], retired: [], previous }
  comparison(Tally { feature_id, score, raters }, results)
}

expect line_for("sauna", 1, 4) == "0.3 per response"
expect line_for("showers", 1, 3) == "0.3 per response, no change"
expect line_for("showers", 23, 20) == "1.2 per response, up from 0.3"
expect line_for("showers", 249, 1000) == "0.2 per response, down from 0.3"
expect line_for("showers", 0, 1) == "0.0 per response, down from 0.3"
expect line_for("showers", 199, 20) == "10.0 per response, up from 0.3"
expect line_for("showers", 0, 0, raters: 0) is none
