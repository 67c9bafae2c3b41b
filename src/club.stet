// The club's name, and who may join it.
import calls { Edit }
import server/backend { Staff, User }
import ../share/press { Press }
import ./state { State }

pub type ClubName = state.ClubName

pub data Settings { name: ClubName, anyone_may_join: Bool }

fn shown(saved: state.Club) -> Settings {
  Settings { name: saved.name, anyone_may_join: saved.anyone_may_join }
}

// The sign-in screen needs both of these, so visitors may see them.
export query about(_: User?, db: State) -> Settings by anyone { shown(db.club) }

export query settings(_: Staff, db: State) -> Settings { shown(db.club) }

export mutation update(
  _: Staff,
  edit db: State,
  change: Edit<Settings>,
  _press: Press = 0,
) -> Settings {
  typed = change.over(shown(db.club))
  db.club = state.Club { name: typed.name, anyone_may_join: typed.anyone_may_join }
  typed
}
