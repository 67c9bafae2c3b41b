// Turnout varies, so rounds are compared by a feature's score per response.
import ../../src/results { Results }
import ../../src/tally { Tally }

// This uses whole numbers, since a float can't hold a half such as 1.15 exactly.
fn tenths_per_response(score: Int, response_count: Int) -> Int {
  require score >= 0 and response_count > 0

  // It's the nearest tenth, and a half is rounded up.
  claim (2 * result - 1) * response_count <= 20 * score < (2 * result + 1) * response_count

  (20 * score + response_count) / (2 * response_count)
}

fn written(tenths: Int) -> Text { "{tenths / 10}.{tenths % 10}" }

pub fn per_response_text(score: Int, response_count: Int) -> Text {
  written(tenths_per_response(score, response_count))
}

// A feature that has no ratings has no such line.
pub fn comparison(tally: Tally, results: Results) -> Text? {
  if tally.raters == 0 { return none }
  now = tenths_per_response(tally.score, results.response_count)
  change = earlier_tenths(tally.feature_id, results).map(earlier => change_text(earlier, now))
  "{written(now)} per response{change else ""}"
}

fn earlier_tenths(feature_id: Str, results: Results) -> Int? {
  previous = try results.previous
  tenths_per_response(try previous.scores.get(feature_id), previous.response_count)
}

fn change_text(earlier: Int, now: Int) -> Text {
  if now == earlier { return ", no change" }
  ", {if now < earlier { "down" } else { "up" }} from {written(earlier)}"
}
