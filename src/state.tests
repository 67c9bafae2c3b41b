// These tests break each rule in `State.rules` on purpose. The mutations never do, so nothing else
// would notice if a rule were weakened or removed.

import system
import ./response { Answer }

fn all_on(feature_id: Str, owner: Str, round: Int = 2) -> Private<Response> {
  answer = Answer { feature_id, rating: 2, points: 20 }
  Private(owner, Response { answers: [answer], saved_at: Moment.epoch(), round })
}

fn closed(round: Int, response_count: Int = 1) -> ClosedRound {
  results = Results { round, response_count, entries: [], retired: [] }
  ClosedRound { closed_at: Moment.epoch(), results }
}

const manager = Role.manager.rank()

// Returns whether the rules let `user_id` make this edit. Ann has rated the showers, nobody has
// rated the parking, and the pool is retired. Round 2 is open.
fn is_allowed(user_id: Str, role: Int = 0, make_edit: fn(edit State)) -> Bool {
  var before = State {}
  before.features.insert("showers", Feature { name: "Showers" })
  before.features.insert("parking", Feature { name: "Parking" })
  before.features.insert("pool", Feature { name: "Pool", is_retired: true })
  before.responses.insert("ann", all_on("showers", "ann"))
  before.closed_rounds.insert(1, closed(1))
  var after = copy before, tx = saved_state.fake_tx(user_id, Moment.epoch(), role)
  make_edit(edit after)
  saved_state.run_rules(before, after, edit tx)
  tx.broken_rule is none  // It's an Error, whose text() is the rule's message, or else its name.
}

test "only a manager can set someone else's name" {
  expect is_allowed("ann", current => current.names.put("ann", "Ann"))
  expect not is_allowed("bo", current => current.names.put("ann", "Ann"))
  expect is_allowed("bo", manager, current => current.names.put("ann", "Ann"))
}

test "only a manager can change the features" {
  sauna = Feature { name: "Sauna" }
  id = each("parking", "new")
  expect is_allowed("meg", manager, current => current.features.put(id, sauna))
  expect not is_allowed("ann", current => current.features.put(id, sauna))
  expect not is_allowed("ann", current => current.features.remove("parking"))
}

test "nobody can change someone else's response" {
  expect is_allowed("ann", current => current.responses.put("ann", all_on("parking", "ann")))
  expect is_allowed("ann", current => current.responses.remove("ann"))
  expect not is_allowed("meg", manager, current => current.responses.remove("ann"))

  (key, owner) =
    each(("ann", "ann"), ("ann", "meg"), ("meg", "ann"), ("bo", "bo"), ("spare", "meg"))
  expect not is_allowed(
    "meg",
    manager,
    current => current.responses.put(key, all_on("parking", owner)),
  )
}

test "a new response rates only current features" {
  response = all_on(each("pool", "no-such-feature"), "bo")
  expect not is_allowed("bo", current => current.responses.put("bo", response))
}

test "a rated feature isn't renamed or deleted, but can be retired" {
  (renamed, retired) = (Feature { name: "Towels" }, Feature { name: "Showers", is_retired: true })
  expect not is_allowed("meg", manager, current => current.features.remove("showers"))
  expect not is_allowed("meg", manager, current => current.features.put("showers", renamed))
  expect is_allowed("meg", manager, current => current.features.put("showers", retired))
}

test "only a manager can change the settings" {
  expect is_allowed("meg", manager, current => { current.club.anyone_may_join = false })
  expect not is_allowed("ann", current => { current.club.anyone_may_join = false })
}

test "every answer of a new response has to be about a current feature, even one with no points" {
  other = each("parking", "pool", "no-such-feature")
  var answers: List<Answer> = [Answer { feature_id: "showers", rating: 2, points: 20 }]
  answers.insert(each(0, 1), Answer { feature_id: other, rating: 5, points: 0 })
  response = Private("bo", Response { answers, saved_at: Moment.epoch(), round: 2 })
  expect is_allowed("bo", current => current.responses.put("bo", response)) == (other == "parking")
}

test "a feature that nobody has rated can be deleted" {
  id = each("parking", "pool")
  expect is_allowed("meg", manager, current => current.features.remove(id))
}

test "a closed round never changes" {
  expect not is_allowed("meg", manager, current => current.closed_rounds.remove(1))
  recounted = closed(1, response_count: 2)
  expect not is_allowed("meg", manager, current => current.closed_rounds.put(1, recounted))
}

test "only a manager closes a round, and only the open one" {
  (role, round) = (each(0, manager), each(0, 2, 3))
  expect is_allowed("meg", role, current => current.closed_rounds.put(round, closed(round)))
    == (role == manager and round == 2)
}

test "starting a round changes no response, even the manager's own" {
  expect not is_allowed("ann", manager, current => {
    current.closed_rounds.put(2, closed(2))
    current.responses.remove("ann")
  })
}

test "a new response is in the open round" {
  round = each(1, 2, 3)
  response = all_on("parking", "ann", round)
  expect is_allowed("ann", current => current.responses.put("ann", response)) == (round == 2)
}

// Returns the id of a new account.
fn add_account(edit tx: saved_state.Tx, name: Str, role: Role, is_invited: Bool) -> Text {
  with Fs, Disk, FileInfo, FileControl = system.FakeDisk(), Env = system.FakeEnv {} {
    with saved_state.Store = database.open() {
      password = if is_invited {
        members.no_password()
      } else {
        members.hash_password("a-password", database)
      }

      id = members.add_account(edit tx, name, password, database).id
      members.set_role(edit tx, id, role.rank(), members.allowed_by_app(), database)
      id
    }
  }
}

test "an invitation's sponsor is still a manager" {
  role = each(Role.member, Role.manager)
  (is_invited, is_disabled) = (each(false, true), each(false, true))
  var after = State {}, tx = saved_state.fake_tx("meg", Moment.epoch(), manager)
  bo = add_account(edit tx, "bo", role, is_invited)
  if is_disabled {
    members.disable(edit tx, bo, members.allowed_by_app(), database)
  }

  after.sponsors.put("xi", :manager(bo))
  saved_state.run_rules(after, after, edit tx)
  if role is :manager and not is_invited and not is_disabled {
    expect tx.broken_rule is none
  } else {
    expect tx.broken_rule?.text() == "an invitation's sponsor is still a manager"
  }
}

test "whoever makes an invitee a manager is their sponsor" {
  role = each(Role.member, Role.manager)
  var after = State {}, tx = saved_state.fake_tx("meg", Moment.epoch(), manager)
  xi = add_account(edit tx, "xi", role, is_invited: true)
  if each(false, true) { after.sponsors.put(xi, :every_manager) }
  saved_state.run_rules(State {}, after, edit tx)
  expect (tx.broken_rule is none) == (role is :member)
}

test "only a manager reminds, and only an active account" {
  (role, is_invited, is_disabled) = (each(0, manager), each(false, true), each(false, true))
  var after = State {}, tx = saved_state.fake_tx("meg", Moment.epoch(), role)
  bo = add_account(edit tx, "bo", :member, is_invited)
  if is_disabled {
    members.disable(edit tx, bo, members.allowed_by_app(), database)
  }

  reminded = if each(true, false) { bo } else { "no-such-account" }
  after.reminders.put(reminded, 1)
  saved_state.run_rules(State {}, after, edit tx)
  if role == manager and reminded == bo and not is_invited and not is_disabled {
    expect tx.broken_rule is none
  } else {
    expect tx.broken_rule?.text() == "only a manager reminds, and only an active account"
  }
}

test "a reminder is for the open round, and stays" {
  var before = State {}, tx = saved_state.fake_tx("meg", Moment.epoch(), manager)
  bo = add_account(edit tx, "bo", :member, is_invited: false)
  before.closed_rounds.insert(1, closed(1))
  before.closed_rounds.insert(2, closed(2))
  before.reminders.insert(bo, 2)
  var after = copy before
  round: Int? = each(none, some(1), some(3), some(4))
  if round is some(it) { after.reminders.put(bo, it) } else { after.reminders.remove(bo) }
  saved_state.run_rules(before, after, edit tx)
  expect (tx.broken_rule is none) == (round == 3)
}

test "the limits on a name, a description and a note count characters" {
  expect FeatureName.of("é".repeat(40)) is not none and FeatureName.of("e".repeat(41)) is none
  expect Description.of("é".repeat(140)) is not none and Description.of("e".repeat(141)) is none
  expect Note.of("é".repeat(500)) is not none and Note.of("e".repeat(501)) is none
}
