// Puts features in order, and says which quarter of the chart each is in.
import ../share/scale { liked_tenths }
import ./tally { Tally }

pub type Verdict = problem | valued | gripe | fine | unrated

pub data Standing { place: Int, verdict: Verdict, tally: Tally }

table verdict_for(is_important: Bool, is_liked: Bool) -> Verdict {
  true  | false => :problem
  true  | true  => :valued
  false | false => :gripe
  false | true  => :fine
}

// A feature is important if it has at least an even share of the points.
fn judge(tally: Tally, tallies: [Tally]) -> Verdict {
  if tally.raters == 0 { return :unrated }
  verdict_for(
    is_important: tally.points > 0 and tally.points * tallies.size >= tallies.sum(it => it.points),
    is_liked: 10 * tally.rating_total >= liked_tenths * tally.raters,
  )
}

// Features with equal scores stay in the order that they were given in.
pub fn rank(tallies: [Tally]) -> List<Standing> {
  claim is_permutation(result.map(standing => standing.tally), tallies)
  claim every i in 1..result.size { result[i - 1].tally.score >= result[i].tally.score }
  claim every standing in result {
    standing.place == 1 + tallies.count(other => other.score > standing.tally.score)
  }

  tallies.sorted_by(tally => -tally.score).map(tally => Standing {
    place: 1 + tallies.count(other => other.score > tally.score),
    verdict: judge(tally, tallies),
    tally,
  })
}
