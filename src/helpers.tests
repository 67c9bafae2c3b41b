// The helpers that test files share, by subject. The only others are `play` and `play_in`, which
// run a scene. They're in main.tests, since no other file can call `main`.
//
// `Server.FILE.NAME(…)` makes the call that the page would. A client's `send` sends it and returns
// the result, or fails as it would on the page. `post_call` returns the whole reply.
import calls { Edit, ExportCall, Seen }
import test_tabs { BrowserTab, css }
import server/scenarios {
  Checkpoint, Reply, TestClient, anonymous, as_user, becomes_true, checkpoint, kill, last_as_reply,
  start, wait,
}
import ../share/scale { Points, Rating, rating_word }
import ./account
import ./club { ClubName, Settings }
import ./features { Feature, FeatureName, News, Stage, Wording }
import ./people
import ./reminders
import ./reset
import ./responses
import ./results { Results }
import ./roles { Role }
import ./rounds
import ./sheet { Line, Sheet }

// ## The server

pub fn restart_server() {
  kill()
  start([])
}

pub fn restart_if(is_wanted: Bool) {
  if is_wanted { restart_server() }
}

// ## Accounts and settings

// The settings in `play` add a manager, who is `signed_in("meg")`.
pub fn signed_in(name: Str) -> TestClient {
  signing_in = Server.account.sign_in("{name}@example.com", "a-password")
  as_user(name).with_login(anonymous().post_call(signing_in))
}

pub fn joined(name: Str) -> TestClient {
  since = checkpoint()
  _ = post_join(name, none)
  as_user(name).with_login(post_join(name, mailed_code(name, since)))
}

pub fn post_join(name: Str, code: Text?) -> Reply {
  anonymous().post_call(Server.account.join(name, "{name}@example.com", "a-password", code))
}

// Returns the code in the newest mail to them, which starts with that or with a link that ends in
// it.
pub fn mailed_code(name: Str, since: Checkpoint) -> Text {
  to_them: Text = "MAIL {name.lower_ascii()}@example.com"
  expect becomes_true(20s, () => not since.outgoing_calls(to_them).is_empty())
  line = copy last_as_reply(since.outgoing_calls(to_them)).body.lines()[0]
  Text(line.cut('#').1 else line)
}

pub fn join_by_form(tab: BrowserTab, name: Str) {
  tab.click("Create an account")
  tab.type("Email", "{name}@example.com")
  tab.type("Name", name)
  tab.type("Password", "a-password")
  since = checkpoint()
  tab.click("Join")
  tab.type("Code", mailed_code(name, since))
  tab.click("Join")
}

pub fn sign_in_by_form(tab: BrowserTab, name: Str, password: Str) {
  tab.type("Email", "{name}@example.com")
  tab.type("Password", password)
  tab.click("Sign in")
}

// Returns the code in their link.
pub fn invite(manager: TestClient, name: Str, role: Role) -> Text {
  since = checkpoint()
  manager.send(Server.people.invite(name, "{name}@example.com", role))
  mailed_code(name, since)
}

pub fn accept(code: Str) {
  anonymous().send(Server.reset.set_password(code, "a-password"))
}

// Returns someone who has accepted Meg's invitation, and their account's id.
pub fn invited(name: Str, role: Role = :member) -> (TestClient, Text) {
  meg = signed_in("meg")
  accept(invite(meg, name, role))
  (signed_in(name), id_of(meg, name))
}

pub fn id_of(manager: TestClient, name: Str) -> Text {
  everyone = manager.send(Server.people.list())
  copy (everyone.first_where(it => it.email == "{name}@example.com") else panic("not listed")).id
}

pub fn name_club(manager: TestClient, name: ClubName) {
  seen = manager.send(Server.club.settings())
  _ = manager.send(Server.club.update(Edit.of(seen, Settings { ..seen, name })))
}

// ## Features

pub fn add_feature(manager: TestClient, name: FeatureName) -> Text {
  manager.send(Server.features.add(Wording { name }))
}

pub fn feature_named(member: TestClient, name: Str) -> Feature {
  listed = member.send(Server.features.list())
  listed.first_where(it => it.wording.name == name) else panic("it isn't listed")
}

pub fn rename(manager: TestClient, name: Str, new_name: FeatureName) {
  feature = feature_named(manager, name)
  _ = manager.send(Server.features.reword(feature.id, Edit.of(feature.wording, Wording {
    name: new_name,
  })))
}

pub fn remove(manager: TestClient, name: Str) {
  manager.send(Server.features.delete(Seen.of(feature_named(manager, name))))
}

pub fn retire(manager: TestClient, name: Str) {
  manager.send(Server.features.set_retired(Seen.of(feature_named(manager, name)), true))
}

pub fn bring_back(manager: TestClient, name: Str) {
  manager.send(Server.features.set_retired(Seen.of(feature_named(manager, name)), false))
}

pub fn post_stage(manager: TestClient, name: Str, stage: Stage) {
  feature = feature_named(manager, name)
  _ = manager.send(Server.features.post_news(feature.id, Edit.of(feature.news, News { stage })))
}

pub fn open_feature(member: TestClient, name: Str) -> BrowserTab {
  member.open_tab("/results/{feature_named(member, name).id}")
}

// ## Responses

// A feature's name, with a rating and points for it.
pub type Mark = (Text, Rating, Points)

// The call that the member's page would make to save just these marks.
pub fn saving(member: TestClient, marks: [Mark]) -> ExportCall<Sheet> {
  seen = member.send(Server.responses.mine())
  lines = seen.sheet.lines.map(line => {
    mark = marks.first_where(it => it.0 == line.name)
    Line { ..line, rating: mark.map(it => it.1), points: mark.map(it => it.2) else 0 }
  })

  Server.responses.save(seen.open_round, Edit.of(seen.sheet, Sheet { lines }))
}

pub fn respond(member: TestClient, marks: [Mark]) { _ = member.send(saving(member, marks)) }

pub fn withdraw_response(member: TestClient) {
  saved_at = member.send(Server.responses.mine()).saved_at else panic("they haven't responded")
  member.send(Server.responses.withdraw(Seen.of(saved_at)))
}

pub fn saved_marks(member: TestClient) -> List<Mark> {
  saved = member.send(Server.responses.mine())
  (saved.sheet.lines + saved.retired).filter_map(
    line => some((line.name, try line.rating, line.points))
  )
}

pub fn fill_in(tab: BrowserTab, marks: [Mark]) {
  for (name, rating, points) in marks {
    tab.click("{name}: {rating}, {rating_word(rating)}")
    tab.type("Points for {name}", "{points}")
  }
}

// ## Rounds and results

pub fn starting(manager: TestClient) -> ExportCall<()> {
  Server.rounds.start_next(manager.send(Server.rounds.list()).open)
}

pub fn start_round(manager: TestClient) { manager.send(starting(manager)) }

// The response count, and then the scores on the repair list.
pub fn totals(results: Results) -> (Int, List<Int>) {
  (results.response_count, results.entries.map(it => it.tally.score))
}

// The name and the coordinates of the chart's one dot in this quarter.
pub fn dot_in(tab: BrowserTab, quarter: Str) -> (Text, Text, Text) {
  dot: Text = ".dot.verdict-{quarter}"
  label = tab.texts(css("{dot} .label")).join(", ")
  (label, position(tab, "{dot} circle", "cx"), position(tab, "{dot} circle", "cy"))
}

pub fn position(tab: BrowserTab, selector: Str, attribute: Str) -> Text {
  (tab.attribute(css(selector), attribute)?.to_float() else panic("it isn't a number")).to_fixed(1)
}

// ## Reminders

pub fn send_reminder(manager: TestClient, name: Str) {
  manager.send(Server.reminders.remind(id_of(manager, name)))
}

pub fn confirm_everyone(tab: BrowserTab) {
  tab.click("Remind everyone")
  tab.click("Send reminders")
}

// Waits for the mail that's on its way, and returns a name for each one, in alphabetical order.
pub fn mailed(since: Checkpoint) -> List<Text> {
  wait(1m)
  since.outgoing_calls("MAIL")
    .map(it => Text(it.text.strip_prefix("MAIL ")?.cut('@').0 else ""))
    .sorted()
}

pub fn subjects(since: Checkpoint) -> List<Text> {
  wait(1m)
  since.outgoing_calls("MAIL").map(it => it.header("subject"))
}

// Those whom this manager is shown as reminded, in alphabetical order.
pub fn reminded(manager: TestClient) -> List<Text> {
  everyone = manager.send(Server.people.list())
  everyone.filter(it => it.is_reminded).map(it => Text(it.email.cut('@').0)).sorted()
}

// ## Clubs to start from

// Lists four features, and returns the manager.
pub fn open_gym() -> TestClient {
  meg = signed_in("meg")
  for name in ["Showers", "Parking", "Music", "Hours"] { _ = add_feature(meg, name) }
  meg
}

// Three members respond. This returns the manager and Ann. Worked out by hand:
//
//              score               points   average
//     Showers  10×4 + 8×2 = 56     18       2.0
//     Hours    11×1       = 11     32       4.67
//     Parking  4×2        =  8      9       4.0
//     Music    1×4        =  4      1       1.33
pub fn surveyed_gym() -> (TestClient, TestClient) {
  (meg, ann) = (open_gym(), joined("ann"))
  respond(ann, [("Showers", 1, 10), ("Parking", 3, 4), ("Music", 1, 0), ("Hours", 5, 6)])
  respond(joined("bo"), [("Showers", 3, 8), ("Music", 1, 1), ("Hours", 4, 11)])
  respond(joined("cy"), [("Parking", 5, 5), ("Music", 2, 0), ("Hours", 5, 15)])
  (meg, ann)
}

// Meg is the manager.
pub data Members { meg: TestClient, ann: TestClient, bo: TestClient, cy: TestClient }

// Three members respond in Round 1. Worked out by hand:
//
//              score                    per response
//     Showers  12×4 + 10×3 + 5×3 = 93   31.0
//     Parking  8×2 + 5×1 + 15×2  = 51   17.0
//     Music    5×4               = 20    6.7
pub fn first_round() -> Members {
  (meg, ann, bo, cy) = (signed_in("meg"), joined("ann"), joined("bo"), joined("cy"))
  for name in ["Showers", "Parking", "Music", "Sauna"] { _ = add_feature(meg, name) }
  respond(ann, [("Showers", 1, 12), ("Parking", 3, 8)])
  respond(bo, [("Showers", 2, 10), ("Parking", 4, 5), ("Music", 1, 5)])
  respond(cy, [("Showers", 2, 5), ("Parking", 3, 15)])
  Members { meg, ann, bo, cy }
}

// Meg and Max are managers. Di is only invited, and Ed is disabled. `since` is when Round 2 opened.
pub data Gym {
  meg: TestClient,
  max: TestClient,
  ann: TestClient,
  bo: TestClient,
  cy: TestClient,
  since: Checkpoint,
}

// Ann and Bo responded in Round 1, and Round 2 has just started.
pub fn second_round() -> Gym {
  (meg, max) = (open_gym(), invited("max", :manager).0)
  (ann, bo, cy) = (invited("ann").0, invited("bo").0, invited("cy").0)
  meg.send(Server.people.set_disabled(invited("ed").1, true))
  meg.send(Server.people.invite("di", "di@example.com", :member))
  respond(ann, [("Showers", 1, 12), ("Parking", 3, 8)])
  respond(bo, [("Music", 2, 20)])
  wait(1m)
  since = checkpoint()
  start_round(meg)
  Gym { meg, max, ann, bo, cy, since }
}

// Opens a club of this many active people, and returns their names in alphabetical order.
pub fn club_of(size: Int) -> List<Text> {
  _ = open_gym()
  var names: List<Text> = ["meg"]
  for i in 1..size {
    names.push("member{i}")
    _ = invited(names[i])
  }

  names.sorted()
}
