// How the results are put into words.
import ../../share/scale { is_liked, liked_tenths }
import ../../src/ranking { Verdict }
import ../../src/tally { Tally }

pub table verdict_label(verdict: Verdict) -> Str {
  :problem => "Real problem"
  :valued  => "Valued"
  :gripe   => "Minor gripe"
  :fine    => "Doing fine"
  :unrated => "Not rated yet"
}

// This is for placing a dot. To write an average, use `average_text`.
pub fn average_rating(tally: Tally) -> F64? {
  if tally.raters == 0 { none } else { F64(tally.rating_total) / F64(tally.raters) }
}

// An average that isn't liked is never rounded up to the mark for being liked.
pub fn average_text(rating_total: Int, raters: Int) -> Text? {
  if raters == 0 { return none }
  average = F64(rating_total) / F64(raters)
  if is_liked(rating_total, raters) { return average.to_fixed(1) }
  min(average, F64(liked_tenths - 1) / 10.0).to_fixed(1)
}

pub fn summary(tally: Tally) -> Text {
  average = average_text(tally.rating_total, tally.raters) else return "No ratings or points"
  points = tally.points.with_noun("point", "points")
  "{points} · rated {average} by {tally.raters.with_noun("member", "members")}"
}

pub view VerdictBadge(verdict: Verdict) {
  <span class="badge verdict verdict-{verdict.name}">{verdict_label(verdict)}</span>
}

// A bar that's as long as `value` is of `most`, in its surroundings' tone.
pub view Bar(value: Int, most: Int) {
  <div class="bar" aria-hidden="true">
    <div style.width="{if most == 0 { 0 } else { 100 * value / most }}%"></div>
  </div>
}
