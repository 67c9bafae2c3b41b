// Who may see and do what. An export that takes `Staff` is already closed to all but managers.
import calls
import error
import server/backend { Staff, User }
import server/private_rows
import ./response { Response }
import ./state { Feature, State, opened }
import ./tally { Tally }

pub fn check_may_join(db: State) {
  if not db.club.anyone_may_join {
    fail error.forbidden("You need an invitation to join. Ask the manager for one.")
  }
}

// Every member may see every feature. They come with their ids, in the manager's order.
pub fn features(db: State) -> List<(Text, Feature)> {
  claim is_permutation(result, db.features.entries())
  claim every i in 1..result.size { result[i - 1].1.position <= result[i].1.position }

  db.features.all().to_list().sorted_by(((_, feature)) => feature.position)
}

pub fn feature_to_change(db: State, _manager: Staff, id: Str) -> Feature {
  db.features.get(id) else fail calls.not_found("That feature has been deleted.")
}

pub fn own_response(db: State, user: User) -> Response? {
  claim if result is not none { db.responses.row(user.id)?.owner == user.id }
  claim if db.responses.row(user.id) is some(row) and row.owner == user.id {
    result is not none and identical(result, opened(row))
  }

  stored = try db.responses.get(user.id)
  stored.read(private_rows.read_as(user.id))
}

// This is only for deciding on a mail, since nobody may be shown who has responded.
pub fn has_responded(db: State, member_id: Str) -> Bool {
  claim result
    == (db.responses.row(member_id) is some(row) and opened(row)?.round == db.open_round())

  stored = db.responses.get(member_id) else return false
  stored.read(private_rows.read_as(stored.owner))?.round == db.open_round()
}

pub data Totals { response_count: Int, tallies: List<Tally> }

// Every member may see the open round's totals. This is the only way to other people's answers,
// and nothing that it returns says whose they are.
pub fn totals(db: State) -> Totals {
  claim result.response_count == db.open_responses().size

  // There's a tally for each feature, and it counts each of the open round's responses once.
  claim result.tallies.map(it => it.feature_id) == features(db).map(((id, _)) => id)
  claim is_permutation(
    result.tallies.map(it => it.feature_id),
    db.features.entries().map(((id, _)) => id),
  )
  claim every it in result.tallies { it.adds_up(db.open_responses()) }

  var responses = db.responses.all().values().map(stored => {
    copy (stored.read(private_rows.read_as(stored.owner)) else panic("its owner can read it"))
  })

  prove identical(responses[..], db.saved_responses())
  responses.retain(it => it.round == db.open_round())
  prove identical(responses[..], db.open_responses())
  listed = features(db)
  tallies = listed.map(((id, _)) => tally.add_up(responses, id))
  prove identical(tallies.map(it => it.feature_id), listed.map(((id, _)) => id))
  proof permutation_map(listed, db.features.entries(), ((id, _)) => id)
  Totals { response_count: responses.size, tallies }
}
