// A manager asks afresh by starting a new round. The closed ones keep their results.
import calls
import server/backend { Staff, Tx, User }
import ./results { Detail, Results }
import ./state { ClosedRound, State }

pub data Summary { key round: Int, closed_at: Moment, response_count: Int }

// The newest closed round comes first.
pub data Rounds { open: Int, closed: List<Summary> }

export query list(_: User, db: State) -> Rounds {
  closed = db.closed_rounds.all().reversed().map(row => Summary {
    round: row.key(),
    closed_at: row.value().closed_at,
    response_count: row.value().results.response_count,
  })

  Rounds { open: db.open_round(), closed }
}

pub data PastResults { closed_at: Moment, results: Results }

export query one(_: User, db: State, round: Int) -> PastResults {
  claim succeeds == (db.closed_rounds.row(round) is not none)
  claim if succeeds {
    db.closed_rounds.row(round) is some(closed) and identical(result.results, closed.results)
  }

  ClosedRound { closed_at, results } = closed_round(db, round)
  PastResults { closed_at, results }
}

pub data PastDetail { closed_at: Moment, detail: Detail }

export query feature(_: User, db: State, round: Int, id: Text) -> PastDetail {
  ClosedRound { closed_at, results } = closed_round(db, round)
  detail = results.detail(id) else fail calls.not_found("That feature wasn't in Round {round}.")
  PastDetail { closed_at, detail }
}

fn closed_round(db: State, round: Int) -> ClosedRound {
  db.closed_rounds.get(round) else fail calls.not_found("There's no closed round with that number.")
}

// `closing` is the round that the manager means to close.
export mutation start_next(_: Staff, edit db: State, edit tx: Tx, closing: Int) {
  claim succeeds == (closing == (old db).open_round() and (old db).open_responses().size > 0)
  claim if succeeds { db.open_round() == closing + 1 }
  claim identical(db.features, old db.features) and identical(db.responses, old db.responses)

  // No old answer is carried into the new round's figures.
  claim if succeeds and (old db).has_no_response_ahead() { db.open_responses().size == 0 }

  round = db.open_round()
  if closing != round {
    fail calls.invalid("Round {closing} has already closed, so Round {round} stays open.")
  }

  results = results.work_out(db)
  if results.response_count == 0 {
    fail calls.invalid("Round {round} has no responses yet, so it stays open.")
  }

  db.closed_rounds.insert(round, ClosedRound { closed_at: tx.now, results })
}
