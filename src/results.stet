// The repair list, which is the same for every member, and each feature's own page.
import calls
import server/backend { User }
import ./access
import ./features { Feature }
import ./ranking { Verdict }
import ./response { Answer }
import ./state { State }
import ./tally { Tally }

pub data Entry { feature: Feature, place: Int, verdict: Verdict, tally: Tally }

// A retired feature's figures stay on show, so that retiring one can't bury a problem.
pub data Retired { feature: Feature, tally: Tally }

pub data Results { response_count: Int, entries: List<Entry>, retired: List<Retired> }

export query all(user: User, db: State) -> Results {
  by_id = Map.of(features.list(user, db), feature => (feature.id, feature))
  tallies = access.tallies(db, user)
  current = tallies.filter(tally => not by_id[tally.feature_id].is_retired)
  retired = tallies.filter(tally => by_id[tally.feature_id].is_retired)
  Results {
    response_count: db.responses.size(),
    entries: ranking.rank(current).map(it => Entry {
      feature: by_id[it.tally.feature_id],
      place: it.place,
      verdict: it.verdict,
      tally: it.tally,
    }),
    retired: retired.map(tally => Retired { feature: by_id[tally.feature_id], tally }),
  }
}

// A retired feature has no place or verdict.
pub data Detail {
  feature: Feature,
  tally: Tally,
  place: Int? = none,
  verdict: Verdict? = none,
  own_answer: Answer?,
}

export query one(user: User, db: State, id: Text) -> Detail {
  results = all(user, db)
  own_answer = access.own_response(db, user)?.answer_for(id)
  if results.entries.first_where(it => it.feature.id == id) is some(entry) {
    Entry { feature, tally, place, verdict } = entry
    return Detail { feature, tally, place, verdict, own_answer }
  }

  retired = results.retired.first_where(it => it.feature.id == id)
    else fail calls.not_found("That feature isn't on the list.")
  Detail { feature: retired.feature, tally: retired.tally, own_answer }
}
