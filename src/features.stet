// The club's features, which a manager lists for members to rate.
import calls
import unicode
import server/backend { Staff, Tx, User }
import ./access
import ./state { State }

pub type FeatureName = state.FeatureName
pub type Description = state.Description

pub data Wording { name: FeatureName, description: Description = "" }
pub data Feature { key id: Text, wording: Wording, is_retired: Bool = false }

fn shown(id: Str, saved: state.Feature) -> Feature {
  Feature {
    id,
    wording: Wording { name: saved.name, description: saved.description },
    is_retired: saved.is_retired,
  }
}

export query list(user: User, db: State) -> List<Feature> {
  access.features(db, user).map(((id, saved)) => shown(id, saved))
}

export mutation add(_: Staff, edit db: State, edit tx: Tx, wording: Wording) -> Text {
  id = tx.new_id()
  name = free_name(db, id, wording.name)
  db.features.insert(id, state.Feature { name, description: wording.description })
  id
}

// Tidies a name, and refuses it if a feature other than `id` has it, since the two would split
// their points.
fn free_name(db: State, id: Str, typed: Str) -> FeatureName {
  name = FeatureName.of(unicode.trim(typed)) else fail calls.invalid("Enter a name.", field: "name")
  if db.features.find(it => it.name, unicode.name_key(name)) is some((other_id, other))
      and other_id != id {
    fail calls.invalid("There's already a feature called “{other.name}”.", field: "name")
  }

  name
}
