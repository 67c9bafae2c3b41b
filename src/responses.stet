// A member's own response. No export here takes a member's id, so none can reach another's.
import calls { Edit, Seen }
import server/backend { Tx, User }
import server/private_rows { Private }
import ../share/press { Press }
import ./access
import ./response { Response }
import ./sheet { Line, Sheet }
import ./state { Feature, State, opened }

// `saved_at` and `saved_round` are none until they've responded. `retired` is what their saved
// response says of features that are no longer on the sheet.
pub data MyResponse {
  sheet: Sheet,
  saved_at: Moment?,
  saved_round: Int?,
  open_round: Int,
  retired: List<Line>,
}

fn line_for(feature_id: Str, feature: Feature, response: Response?) -> Line {
  answer = response?.answer_for(feature_id)
  Line { feature_id, name: feature.name, rating: answer?.rating, points: answer?.points else 0 }
}

// Whether a line has what this response says of its feature, and is blank if that's nothing.
spec fn is_filled_from(line: Line, response: Response?) -> Bool {
  if response?.answer_for(line.feature_id) is some(answer) {
    line.rating == answer.rating and line.points == answer.points
  } else {
    line.rating is none and line.points == 0
  }
}

export query mine(user: User, db: State) -> MyResponse {
  // The form asks about just the current features, and has the caller's own answers.
  claim succeeds
    and result.sheet.lines.map(it => it.feature_id)
      == access.features(db).filter(((_, it)) => not it.is_retired).map(((id, _)) => id)
  claim succeeds and every line in result.sheet.lines + result.retired {
    is_filled_from(line, access.own_response(db, user))
      and db.features.row(line.feature_id)?.name == line.name
  }

  // Nothing that they've said of a retired feature is left out, so the form can warn of it.
  spec own = access.own_response(db, user)
  claim succeeds
    and result.retired.map(it => it.feature_id)
      == access.features(db)
        .filter(((id, it)) => it.is_retired and own?.answer_for(id) is not none)
        .map(((id, _)) => id)

  // Without this they couldn't withdraw it.
  claim succeeds and result.saved_at == own?.saved_at

  // The page tells them by these whether it counts.
  claim succeeds and result.saved_round == own?.round and result.open_round == db.open_round()

  saved = access.own_response(db, user)
  var lines = List<Line>(), retired = List<Line>()
  for (id, feature) in access.features(db) {
    line = line_for(id, feature, saved)
    if not feature.is_retired {
      lines.push(line)
    } else if line.rating is not none {
      retired.push(line)
    }
  }

  MyResponse {
    sheet: Sheet { lines },
    saved_at: saved?.saved_at,
    saved_round: saved?.round,
    open_round: db.open_round(),
    retired,
  }
}

// An Edit keeps a save that arrives late from undoing a newer one from another device.
// `round` is the one that the member means it for.
export mutation save(
  user: User,
  edit db: State,
  edit tx: Tx,
  round: Int,
  change: Edit<Sheet>,
  _press: Press = 0,
) -> Sheet {
  // What's stored is what they sent, so nothing of their old response is left.
  claim if succeeds {
    change.over(mine(user, old db).sheet) returns sent
      and has_saved(db, tx.user_id, sent, tx.now, round)
  }

  // Unless it's out of date, it's accepted exactly when it counts and rates only what's listed.
  claim if change.over(mine(user, old db).sheet) returns sent {
    succeeds
      == (round == (old db).open_round() and sent.counts() and rates_only_listed(old db, sent))
  }

  claim changes_only_response_of(old db, db, tx.user_id)

  sheet = change.over(mine(user, db).sheet)
  if round != db.open_round() {
    fail calls.invalid("That wasn't saved, because a new round has started.").with_code("new_round")
  }

  replace_response(edit db, tx.user_id, sheet, tx.now)
  mine(user, db).sheet
}

spec fn has_saved(db: State, member_id: Str, sent: Sheet, now: Moment, round: Int) -> Bool {
  stored = db.responses.row(member_id) else return false
  response = opened(stored) else return false
  stored.owner == member_id
    and sent.says(response.answers)
    and response.saved_at == now
    and response.round == round
}

// Each rating is of a current feature, under the name that it has now.
spec fn rates_only_listed(db: State, sent: Sheet) -> Bool {
  every line in sent.lines {
    if line.rating is not none {
      db.features.row(line.feature_id) is some(it) and not it.is_retired and it.name == line.name
    }
  }
}

spec fn changes_only_response_of(before: State, after: State, member_id: Str) -> Bool {
  identical(after.features, before.features) and every other: Text {
    other == member_id or identical(after.responses.row(other), before.responses.row(other))
  }
}

fn replace_response(edit db: State, member_id: Str, sheet: Sheet, now: Moment) {
  claim succeeds == (sheet.counts() and rates_only_listed(old db, sheet))
  claim if succeeds { has_saved(db, member_id, sheet, now, db.open_round()) }

  if sheet.lines.first_where(line => not is_current(db, line)) is some(gone) {
    fail calls.invalid("{gone.name} is no longer on the list. Move its points to another feature.")
  }

  response = sheet.to_response(now, db.open_round())

  // State.rules needs this, and its proof is unreliable without the step.
  prove every answer in response.answers { db.features.row(answer.feature_id)?.is_retired == false }
  db.responses.put(member_id, Private(member_id, response))
}

fn is_current(db: State, line: Line) -> Bool {
  line.rating is none
    or (db.is_asked_about(line.feature_id) and db.features.get(line.feature_id)?.name == line.name)
}

export mutation withdraw(user: User, edit db: State, edit tx: Tx, saved_at: Seen<Moment>) {
  // It's refused only if they've saved again since they looked.
  claim if access.own_response(old db, user) is some(response) {
    succeeds == (response.saved_at == saved_at.value)
      and (fails or db.responses.row(tx.user_id) is none)
  }

  claim changes_only_response_of(old db, db, tx.user_id)

  saved = access.own_response(db, user) else return
  saved_at.check_unchanged(saved.saved_at)
  db.responses.remove(tx.user_id)
}
