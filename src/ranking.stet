// Puts features in order, and says which quarter of the chart each is in.
import ../share/scale
import ./tally { Tally }

pub type Verdict = problem | valued | gripe | fine | unrated

pub data Standing { place: Int, verdict: Verdict, tally: Tally }

table verdict_for(is_important: Bool, is_liked: Bool) -> Verdict {
  true  | false => :problem
  true  | true  => :valued
  false | false => :gripe
  false | true  => :fine
}

// What each label means, as NOTES.md has it. The last two numbers are of the current features.
pub spec fn Verdict.fits(self, tally: Tally, all_points: Int, feature_count: Int) -> Bool {
  is_rated = tally.raters != 0
  is_important = tally.points > 0 and tally.points * feature_count >= all_points
  is_liked = 2 * tally.rating_total >= 7 * tally.raters
  match self {
    :problem => is_rated and is_important and not is_liked
    :valued => is_rated and is_important and is_liked
    :gripe => is_rated and not is_important and not is_liked
    :fine => is_rated and not is_important and is_liked
    :unrated => not is_rated
  }
}

// A feature is important if it has at least an even share of the points.
fn judge(tally: Tally, tallies: [Tally]) -> Verdict {
  claim result.fits(tally, tallies.sum(it => it.points), tallies.size)

  // What members care about most is never dismissed as minor.
  claim if tally.points > 0 and tallies.all(it => it.points <= tally.points) {
    result is not :gripe
  }

  if tally.raters == 0 { return :unrated }
  verdict_for(
    is_important: tally.points > 0 and tally.points * tallies.size >= tallies.sum(it => it.points),
    is_liked: scale.is_liked(tally.rating_total, tally.raters),
  )
}

// Features with equal scores stay in the order that they were given in.
pub fn rank(tallies: [Tally]) -> List<Standing> {
  claim is_permutation(result.map(standing => standing.tally), tallies)
  claim every i in 1..result.size { result[i - 1].tally.score >= result[i].tally.score }
  claim every standing in result {
    standing.place == 1 + tallies.count(other => other.score > standing.tally.score)
  }

  claim every standing in result {
    standing.verdict.fits(standing.tally, tallies.sum(it => it.points), tallies.size)
  }

  claim keeps_ties(result.map(it => it.tally), tallies, (a, b) => -a.score < -b.score)

  // A minor gripe always has fewer points than a real problem, however many complain of it.
  claim every gripe in result {
    every problem in result {
      if gripe.verdict is :gripe and problem.verdict is :problem {
        gripe.tally.points < problem.tally.points
      }
    }
  }

  tallies.sorted_by(tally => -tally.score).map(tally => Standing {
    place: 1 + tallies.count(other => other.score > tally.score),
    verdict: judge(tally, tallies),
    tally,
  })
}
