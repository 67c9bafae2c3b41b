// The repair list, which is the same for every member, and each feature's own page.
//
// No query here reads its user, so after a save each runs once for all the pages that follow it.
import calls
import server/backend { User }
import ./access
import ./features { Feature }
import ./ranking { Verdict }
import ./state { State }
import ./tally { Tally }

pub data Entry { feature: Feature, place: Int, verdict: Verdict, tally: Tally }

// A retired feature's figures stay on show, so that retiring one can't bury a problem.
pub data Retired { feature: Feature, tally: Tally }

// What the next round is compared with. `scores` has each feature that was rated and not retired,
// by its id.
pub data Baseline { response_count: Int, scores: Map<Text, Int> }

// A closed round saves one of these, so a change to any part of it is a change to a saved type.
pub data Results {
  round: Int,
  response_count: Int,
  entries: List<Entry>,
  retired: List<Retired>,
  previous: Baseline? = none,
}

// The features that have ratings, retired or not.
pub fn Results.rated_ids(self) -> List<Text> {
  claim every id: Text {
    result.has(id)
      == (@entries.any(it => it.tally.feature_id == id and it.tally.raters > 0)
        or @retired.any(it => it.tally.feature_id == id and it.tally.raters > 0))
  }

  tallies = @entries.map(it => it.tally) + @retired.map(it => it.tally)
  tallies.filter(it => it.raters > 0).map(it => it.feature_id)
}

fn Results.baseline(self) -> Baseline {
  var scores = Map<Text, Int>()
  for entry in @entries {
    if entry.tally.raters > 0 { scores[entry.feature.id] = entry.tally.score }
  }

  Baseline { response_count: @response_count, scores }
}

// Whether this is a saved feature, beside its own figures from the open round's responses.
spec fn belong_together(feature: Feature, tally: Tally, db: State) -> Bool {
  feature.is_as_saved(db) and tally.feature_id == feature.id and tally.adds_up(db.open_responses())
}

// The ids of the saved features that are retired, or of those that aren't.
spec fn saved_ids(db: State, is_retired: Bool) -> [Text] {
  db.features.entries()
    .map(((id, _)) => id)
    .filter(id => db.features.row(id)?.is_retired == is_retired)
}

// Whether the order, the places and the labels are right, going by these features alone.
spec fn is_ranked(entries: [Entry]) -> Bool {
  tallies = entries.map(it => it.tally)
  is_in_order = every i in 1..entries.size { entries[i - 1].tally.score >= entries[i].tally.score }
  is_in_order and every entry in entries {
    entry.place == 1 + tallies.count(it => it.score > entry.tally.score)
      and entry.verdict.fits(entry.tally, tallies.sum(it => it.points), tallies.size)
  }
}

export query all(_: User, db: State) -> Results {
  claim succeeds and identical(result, work_out(db))

  work_out(db)
}

pub fn work_out(db: State) -> Results {
  claim result.round == db.open_round() and result.response_count == db.open_responses().size

  // Each current feature is on the list once, and each retired one is below it once.
  claim is_permutation(result.entries.map(it => it.feature.id), saved_ids(db, is_retired: false))
  claim is_permutation(result.retired.map(it => it.feature.id), saved_ids(db, is_retired: true))

  claim every it in result.entries { belong_together(it.feature, it.tally, db) }
  claim every it in result.retired { belong_together(it.feature, it.tally, db) }
  claim is_ranked(result.entries)

  by_id = features_by_id(db)
  access.Totals { response_count, tallies } = access.totals(db)
  prove every it in tallies {
    by_id.has(it.feature_id)
      and db.features.row(it.feature_id)?.is_retired == by_id[it.feature_id].is_retired
  }

  current = tallies.filter(tally => not by_id[tally.feature_id].is_retired)
  retired = tallies.filter(tally => by_id[tally.feature_id].is_retired)
  proof picks_each_once(db, tallies, current, false)
  proof picks_each_once(db, tallies, retired, true)
  results = Results {
    round: db.open_round(),
    response_count,
    entries: repair_list(current, by_id),
    retired: retired.map(tally => Retired { feature: by_id[tally.feature_id], tally }),
    previous: db.closed_rounds.read(db.open_round() - 1, closed => closed.results.baseline()),
  }

  prove results.entries.map(it => it.feature.id)
    == results.entries.map(it => it.tally).map(it => it.feature_id)
  prove results.retired.map(it => it.feature.id) == retired.map(it => it.feature_id)
  proof permutation_map(results.entries.map(it => it.tally), current, it => it.feature_id)
  proof permutation_all(
    results.entries.map(it => it.tally),
    current,
    it => it.adds_up(db.open_responses()),
  )
  results
}

fn features_by_id(db: State) -> Map<Text, Feature> {
  claim every id, feature in result { feature.id == id and feature.is_as_saved(db) }

  Map.of(features.all_shown(db), feature => (feature.id, feature))
}

fn repair_list(current: [Tally], by_id: Map<Text, Feature>) -> List<Entry> {
  claim is_permutation(result.map(it => it.tally), current)
  claim every entry in result {
    identical(by_id.get(entry.tally.feature_id), some(entry.feature))
  }

  claim is_ranked(result)

  standings = ranking.rank(current)
  entries = standings.map(it => Entry {
    feature: by_id[it.tally.feature_id],
    place: it.place,
    verdict: it.verdict,
    tally: it.tally,
  })

  spec tallies = entries.map(it => it.tally)
  prove identical(tallies, standings.map(it => it.tally))
  proof permutation_sum(tallies, current, it => it.points)
  prove every score: Int {
    tallies.count(it => it.score > score) == current.count(it => it.score > score)
  }

  entries
}

proof fn picks_each_once(db: State, tallies: [Tally], picked: [Tally], is_retired: Bool) {
  require is_permutation(
    tallies.map(it => it.feature_id),
    db.features.entries().map(((id, _)) => id),
  )
  require identical(
    picked,
    tallies.filter(it => db.features.row(it.feature_id)?.is_retired == is_retired),
  )

  claim is_permutation(picked.map(it => it.feature_id), saved_ids(db, is_retired))

  permutation_filter(
    tallies.map(it => it.feature_id),
    db.features.entries().map(((id, _)) => id),
    id => db.features.row(id)?.is_retired == is_retired,
  )
}

// A retired feature has no place or verdict.
pub data Detail { feature: Feature, tally: Tally, place: Int? = none, verdict: Verdict? = none }

spec fn standing_in(results: Results, id: Str) -> (Int?, Verdict?) {
  entry = results.entries.first_where(it => it.feature.id == id)
  (entry?.place, entry?.verdict)
}

// How a feature did in one round. `place` is none if it was retired.
pub data RoundFigures {
  round: Int,
  response_count: Int,
  place: Int?,
  score: Int,
  raters: Int,
  rating_total: Int,
}

// `history` has each round in which the feature has ratings, newest first.
pub data LiveDetail { detail: Detail, history: List<RoundFigures> }

export query one(_: User, db: State, id: Text) -> LiveDetail {
  claim succeeds == (db.features.row(id) is not none)
  claim if succeeds {
    result.detail.feature.id == id
      and belong_together(result.detail.feature, result.detail.tally, db)
  }

  // Its place and label are those on the repair list.
  claim if succeeds {
    (result.detail.place, result.detail.verdict) == standing_in(work_out(db), id)
  }

  results = work_out(db)
  proof is_found(db, id, results.entries.map(it => it.feature.id), false)
  proof is_found(db, id, results.retired.map(it => it.feature.id), true)
  detail = results.detail(id) else fail calls.not_found("That feature isn't on the list.")
  closed = db.closed_rounds.all().reversed().map(row => row.value().results.figures_of(id))
  LiveDetail { detail, history: ([results.figures_of(id)] + closed).filter_map(it => it) }
}

pub fn Results.detail(self, id: Str) -> Detail? {
  if @entries.first_where(it => it.feature.id == id) is some(entry) {
    Entry { feature, tally, place, verdict } = entry
    return Detail { feature, tally, place, verdict }
  }

  retired = try @retired.first_where(it => it.feature.id == id)
  Detail { feature: retired.feature, tally: retired.tally }
}

fn Results.figures_of(self, id: Str) -> RoundFigures? {
  Detail { tally, place, .. } = try @detail(id)
  Tally { score, raters, rating_total, .. } = tally
  if raters == 0 { return none }
  RoundFigures {
    round: @round,
    response_count: @response_count,
    place,
    score,
    raters,
    rating_total,
  }
}

proof fn is_found(db: State, id: Text, shown_ids: [Text], is_retired: Bool) {
  require is_permutation(shown_ids, saved_ids(db, is_retired))

  claim if db.features.row(id)?.is_retired == is_retired { shown_ids.has(id) }

  if db.features.row(id)?.is_retired == is_retired {
    prove db.features.entries().map(((key, _)) => key).has(id)
    prove saved_ids(db, is_retired).has(id)
  }
}
