// Who may see and do what. An export that takes `Staff` is already closed to all but managers.
import server/backend { User }
import ./state { Feature, State }

// Every member may see every feature. They come with their ids.
pub fn features(db: State, _user: User) -> List<(Text, Feature)> { db.features.all().to_list() }
