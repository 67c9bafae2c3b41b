import tasks
import test_tabs { BrowserTab, css }
import server/scenarios { anonymous, stored_rows, wait }
import ./features
import ./helpers {
  Members, add_feature, feature_named, first_round, invited, joined, post_stage, remove, rename,
  respond, restart_if, retire, saved_marks, saving, signed_in, start_round, starting, totals,
  withdraw_response,
}
import ./main { play, play_in }

with scenarios

test "a new round starts empty, keeps the old one's results, and changes no response" {
  play(() => {
    Members { meg, ann, .. } = first_round()
    (before, responses) = (ann.send(Server.results.all()), stored_rows("responses"))
    start_round(meg)
    restart_if(each(false, true))
    expect totals(before) == (3, [93, 51, 20, 0])
    expect responses.size == 3 and stored_rows("responses") == responses
    expect totals(ann.send(Server.results.all())) == (0, [0, 0, 0, 0])
    respond(ann, [("Showers", 5, 12), ("Parking", 3, 8)])
    expect totals(ann.send(Server.results.all())) == (1, [16, 0, 0, 0])
    expect ann.send(Server.rounds.one(1)).results == before
  })
}

// The release before rounds saved this club, by the steps in `first_round`.
test "responses from before there were rounds belong to Round 1" {
  play_in(:before_rounds, () => {
    (meg, ann) = (signed_in("meg"), signed_in("ann"))
    before = ann.send(Server.results.all())
    expect before.round == 1 and totals(before) == (3, [93, 51, 20, 0])
    start_round(meg)
    expect totals(ann.send(Server.results.all())) == (0, [0, 0, 0, 0])
    expect ann.send(Server.rounds.one(1)).results == before
    expect saved_marks(ann) == [("Showers", 1, 12), ("Parking", 3, 8)]
  })
}

test "only a manager starts a round, and only by closing an open one that has a response" {
  play(() => {
    Members { meg, ann, .. } = first_round()
    late = starting(meg)
    expect start_round(ann) fails e and e.kind is :forbidden
    start_round(meg)
    expect start_round(meg) fails e
      and e.message == "Round 2 has no responses yet, so it stays open."
    respond(ann, [("Music", 1, 20)])
    expect meg.send(late) fails e
      and e.message == "Round 1 has already closed, so Round 2 stays open."
    expect ann.send(Server.rounds.list()).open == 2
  })
}

test "members can list and open the closed rounds, newest first, and visitors can't" {
  play(() => {
    Members { meg, ann, .. } = first_round()
    start_round(meg)
    respond(ann, [("Music", 1, 20)])
    wait(24h)
    start_round(meg)
    closed = ann.send(Server.rounds.list()).closed
    expect closed.map(it => (it.round, it.response_count)) == [(2, 1), (1, 3)]
    expect 24h <= closed[0].closed_at - closed[1].closed_at < 25h
    for round in [-1, 0, 3] {
      expect ann.send(Server.rounds.one(round)) fails e and e.kind is :not_found
    }

    expect anonymous().send(Server.rounds.list()) fails e and e.kind is :signed_out
    expect anonymous().send(Server.rounds.one(1)) fails e and e.kind is :signed_out
    music = Server.rounds.feature(1, feature_named(meg, "Music").id)
    expect ann.send(music).detail.tally.score == 20
    expect anonymous().send(music) fails e and e.kind is :signed_out
  })
}

test "a feature that has ratings in a closed round can be retired, but not renamed or deleted" {
  is_retired_at_closing = each(false, true)
  play(() => {
    Members { meg, bo, .. } = first_round()
    if each(false, true) { respond(bo, [("Showers", 2, 20), ("Music", 5, 0)]) }
    if is_retired_at_closing { retire(meg, "Music") }
    start_round(meg)
    withdraw_response(bo)  // No saved response rates the music now.
    expect rename(meg, "Music", "Towels") fails e and e.message.contains("can't be renamed")
    expect remove(meg, "Music") fails e and e.message.contains("can't be deleted")
    expect meg.send(Server.features.manage()).map(it => it.is_rated) == [true, true, true, false]
    retire(meg, "Music")
    rename(meg, "Sauna", "Steam room")
    remove(meg, "Steam room")
  })
}

test "a save that races with a new round is in the closed one's totals, or is stopped" {
  play(() => {
    (meg, di) = (first_round().meg, joined("di"))
    (rating, closing) = (saving(di, [("Sauna", 4, 20)]), starting(meg))
    replies = simulate(only: [], () => tasks.map_index(3, i => {
      if i == 0 { di.post_call(rating) } else { meg.post_call(closing) }
    }))

    expect replies[1..].count(reply => reply.status() == 200) == 1
    closed = totals(meg.send(Server.rounds.one(1)).results)
    if replies[0].status() == 200 {
      expect closed == (4, [93, 51, 20, 20])
    } else {
      expect replies[0].contains("new_round") and saved_marks(di).is_empty()
      expect closed == (3, [93, 51, 20, 0])
    }

    open = meg.send(Server.results.all())
    expect open.round == 2 and open.response_count == 0
  })
}

test "a crash as a round starts leaves the old one open or closed, and whole" {
  play(() => {
    meg = first_round().meg
    (before, closing) = (meg.send(Server.results.all()), starting(meg))
    reply = simulate(() => meg.post_call(closing))
    open = meg.send(Server.results.all())
    if reply.end is :status(200) or open != before {
      expect open.round == 2 and open.response_count == 0
      expect meg.send(Server.rounds.one(1)).results == before
    }
  })
}

// ## Through the page

test "a manager starts a round after confirming, and a member finds the closed one" with test_tabs {
  play(() => {
    Members { meg, ann, .. } = first_round()
    office = meg.open_tab("/")
    for step in ["Rounds", "Start a new round"] { office.click(step) }
    expect office.has_text(css("dialog"), "This can't be undone.")
    office.click("Cancel")
    expect office.is_visible("No round has closed yet.")
    for step in ["Start a new round", "Start Round 2", "Start a new round", "Start Round 3"] {
      office.click(step)
    }

    expect office.is_visible("Round 2 has no responses yet, so it stays open.")

    tab = ann.open_tab("/rounds")
    expect not tab.is_visible("Start a new round")
    expect tab.texts(css(".rounds a, .rounds small, .rounds span"))
      == ["Round 1", "Closed on Mar 1, 2027", "3 responses"]
    tab.click("Round 1")
    expect tab.has_text(css(".closed"), "Round 1 closed on Mar 1, 2027")
    expect tab.is_visible("3 responses") and tab.count(css(".dot")) == 3
    expect tab.texts(css(".repairs .name")) == ["Showers", "Parking", "Music", "Sauna"]
    expect tab.texts(css(".repairs .score")) == ["93", "51", "20", "0"]
    expect tab.texts(css(".highlights .name")) == ["Showers", "Music"]
    expect anonymous().open_tab(tab.address()).texts(css("h1"))[0] == "What should we fix first?"

    tab.click(css(".repairs a", text: "Showers"))
    expect tab.has_text(css(".closed"), "Round 1 closed")
    expect tab.texts(css(".stats dd")) == ["1", "93", "27", "1.7"]
    expect tab.texts(css("tbody td"))[..10].join("|") == "1 Awful|1|12|4|48|2 Poor|2|15|3|45"
  })
}

test "of two managers who are asked to confirm, the second is refused" with test_tabs {
  play(() => {
    Members { meg, ann, .. } = first_round()
    (first, second) = (meg.open_tab("/rounds"), invited("di", :manager).0.open_tab("/rounds"))
    for office in [first, second] { office.click("Start a new round") }
    first.click("Start Round 2")
    respond(ann, [("Music", 1, 20)])
    wait(10s)
    second.click("Start Round 2")
    expect second.is_visible("Round 1 has already closed, so Round 2 stays open.")
    expect meg.send(Server.rounds.list()).open == 2
  })
}

// What Round 1's page shows, and then each of its features' pages.
fn first_round_screens(tab: BrowserTab) -> List<Text> {
  tab.visit("/rounds/1")
  var screens = tab.texts(css("main"))
  for name in tab.texts(css(".repairs a")) {
    tab.click(css(".repairs a", text: name))
    screens += tab.texts(css("main"))
    expect not tab.is_visible("Post news")
    tab.click("Round 1")
  }

  screens
}

test "a closed round reads the same, whatever becomes of its responses and features"
    with test_tabs {
  play(() => {
    Members { meg, ann, bo, cy } = first_round()
    start_round(meg)
    office = meg.open_tab("/")
    before = first_round_screens(office)

    respond(ann, [("Showers", 5, 12), ("Parking", 3, 8)])
    respond(bo, saved_marks(bo))
    for member in [bo, cy] { withdraw_response(member) }
    rename(meg, "Sauna", "Steam room")
    remove(meg, "Steam room")
    retire(meg, "Parking")
    post_stage(meg, "Showers", :fixed)
    pool = add_feature(meg, "Pool")
    expect before.size == 5 and first_round_screens(office) == before
    office.visit("/rounds/1/{pool}")
    expect office.is_visible("That feature wasn't in Round 1.")

    start_round(meg)
    office.visit("/rounds/2")
    expect office.is_visible("1 response") and office.texts(css(".repairs .stage")) == ["Fixed"]
    expect office.texts(css(".retired .name")) == ["Parking"] and office.is_visible("Score 16")
    office.click("Parking")
    expect office.texts(css(".stats dd")) == ["–", "16", "8", "3.0"]
  })
}

test "a round that closed with every feature retired still shows their scores" with test_tabs {
  play(() => {
    meg = first_round().meg
    for name in ["Showers", "Parking", "Music", "Sauna"] { retire(meg, name) }
    start_round(meg)
    tab = meg.open_tab("/rounds/1")
    expect tab.is_visible("Every feature had been retired by then.") and tab.is_visible("Score 93")
  })
}
