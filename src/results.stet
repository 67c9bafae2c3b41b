// The repair list, which is the same for every member.
import server/backend { User }
import ./access
import ./features { Feature }
import ./ranking { Verdict }
import ./state { State }
import ./tally { Tally }

pub data Entry { feature: Feature, place: Int, verdict: Verdict, tally: Tally }

// A retired feature's figures stay on show, so that retiring one can't bury a problem.
pub data Retired { feature: Feature, tally: Tally }

pub data Results { response_count: Int, entries: List<Entry>, retired: List<Retired> }

export query all(user: User, db: State) -> Results {
  by_id = Map.of(features.list(user, db), feature => (feature.id, feature))
  tallies = access.tallies(db, user)
  current = tallies.filter(tally => not by_id[tally.feature_id].is_retired)
  retired = tallies.filter(tally => by_id[tally.feature_id].is_retired)
  Results {
    response_count: db.responses.size(),
    entries: ranking.rank(current).map(it => Entry {
      feature: by_id[it.tally.feature_id],
      place: it.place,
      verdict: it.verdict,
      tally: it.tally,
    }),
    retired: retired.map(tally => Retired { feature: by_id[tally.feature_id], tally }),
  }
}
