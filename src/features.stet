// The club's features, which a manager lists for members to rate.
import calls { Edit, Seen }
import unicode
import server/backend { Staff, Tx, User }
import ../share/press { Press }
import ./access
import ./state { State }

pub type FeatureName = state.FeatureName
pub type Description = state.Description
pub type Stage = state.Stage
pub type Note = state.Note

pub data Wording { name: FeatureName, description: Description = "" }
pub data News { stage: Stage, note: Note = "" }

pub data Feature {
  key id: Text,
  wording: Wording,
  is_retired: Bool,
  news: News,
  stage_since: Moment,
}

pub data ManagedFeature { feature: Feature, is_rated: Bool }

// Whether this is the saved feature that has its id.
pub spec fn Feature.is_as_saved(self, db: State) -> Bool {
  saved = db.features.row(@id) else return false
  (@wording.name, @wording.description, @is_retired)
      == (saved.name, saved.description, saved.is_retired)
    and (@news.stage, @news.note, @stage_since) == (saved.stage, saved.note, saved.stage_since)
}

fn shown(id: Str, saved: state.Feature) -> Feature {
  Feature {
    id,
    wording: Wording { name: saved.name, description: saved.description },
    is_retired: saved.is_retired,
    news: News { stage: saved.stage, note: saved.note },
    stage_since: saved.stage_since,
  }
}

pub fn all_shown(db: State) -> List<Feature> {
  claim result.map(it => it.id) == access.features(db).map(((id, _)) => id)
  claim every feature in result { feature.is_as_saved(db) }

  access.features(db).map(((id, saved)) => shown(id, saved))
}

export query list(_: User, db: State) -> List<Feature> {
  claim succeeds and identical(result, all_shown(db))

  all_shown(db)
}

export query manage(_: Staff, db: State) -> List<ManagedFeature> {
  access.features(db)
    .map(((id, saved)) => ManagedFeature { feature: shown(id, saved), is_rated: db.is_rated(id) })
}

export mutation add(
  _: Staff,
  edit db: State,
  edit tx: Tx,
  wording: Wording,
  _press: Press = 0,
) -> Text {
  id = tx.new_id()
  name = free_name(db, id, wording.name)
  position = (access.features(db).last().map(((_, last)) => last.position) else 0) + 1
  db.features.insert(id, state.Feature { name, description: wording.description, position })
  id
}

export mutation reword(
  manager: Staff,
  edit db: State,
  id: Text,
  change: Edit<Wording>,
  _press: Press = 0,
) -> Wording {
  saved = access.feature_to_change(db, manager, id)
  typed = change.over(shown(id, saved).wording)
  name = free_name(db, id, typed.name)
  if name != saved.name and db.is_rated(id) {
    fail calls.invalid(
      "Members have rated “{saved.name}”, so it can't be renamed. Retire it and add a new one."
    )
  }

  db.features.put(id, state.Feature { ..saved, name, description: typed.description })
  Wording { name, description: typed.description }
}

// Editing only the note keeps the date, so that members aren't asked to rate one repair twice.
export mutation post_news(
  manager: Staff,
  edit db: State,
  edit tx: Tx,
  id: Text,
  change: Edit<News>,
  _press: Press = 0,
) -> News {
  // So news can't change a score.
  claim identical(db.responses, old db.responses)

  var saved = access.feature_to_change(db, manager, id)
  news = change.over(shown(id, saved).news)
  if news.stage != saved.stage { saved.stage_since = tx.now }
  db.features.put(id, state.Feature { ..saved, stage: news.stage, note: news.note })
  news
}

// Puts a feature just before another, or last if `before` is none or has been deleted.
export mutation move(manager: Staff, edit db: State, id: Text, before: Text?) {
  moved = (id, access.feature_to_change(db, manager, id))
  var order = access.features(db).filter(((other_id, _)) => other_id != id)
  order.insert(order.find_where(((other_id, _)) => before == other_id) else order.size, moved)
  for position, (feature_id, feature) in order {
    db.features.put(feature_id, state.Feature { ..feature, position })
  }
}

export mutation set_retired(
  manager: Staff,
  edit db: State,
  seen: Seen<Feature>,
  is_retired: Bool,
  _press: Press = 0,
) {
  // It works whoever has rated the feature, and what they said stays.
  claim succeeds == seen.value.is_as_saved(old db)
  claim if succeeds { Feature { ..seen.value, is_retired }.is_as_saved(db) }
  claim identical(db.responses, old db.responses)

  id = seen.value.id
  saved = access.feature_to_change(db, manager, id)
  seen.check_unchanged(shown(id, saved))
  db.features.put(id, state.Feature { ..saved, is_retired })
}

export mutation delete(manager: Staff, edit db: State, seen: Seen<Feature>) {
  // Only a rating, or a screen that's out of date, stops it.
  claim succeeds == (seen.value.is_as_saved(old db) and not (old db).is_rated(seen.value.id))
  claim if succeeds { db.features.row(seen.value.id) is none }

  id = seen.value.id
  saved = access.feature_to_change(db, manager, id)
  seen.check_unchanged(shown(id, saved))
  if db.is_rated(id) {
    fail calls.invalid(
      "Members have rated “{saved.name}”, so it can't be deleted. Retire it instead."
    )
  }

  db.features.remove(id)
}

// Tidies a name, and refuses it if a feature other than `id` has it, since the two would split
// their points.
fn free_name(db: State, id: Str, typed: Str) -> FeatureName {
  name = FeatureName.of(unicode.trim(typed)) else fail calls.invalid("Enter a name.", field: "name")

  // An earlier release may have saved two that clash, and their descriptions can still be edited.
  if db.features.get(id)?.name == name { return name }

  for (other_id, other) in access.features(db) {
    if other_id != id and as_read(other.name) == as_read(name) {
      fail calls.invalid("There's already a feature called “{other.name}”.", field: "name")
    }
  }

  name
}

const zero_width: List<Text> = ["\u{200b}", "\u{200c}", "\u{200d}", "\u{2060}", "\u{feff}"]

// This is the same for names that differ only in their case or their spacing.
fn as_read(name: Str) -> Text {
  var visible = Text(name)
  for mark in zero_width { visible = visible.replace(mark, "") }
  unicode.name_key(unicode.words(visible).join(" "))
}
