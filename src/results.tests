import test_tabs { css, open_tab }
import server/scenarios { TestClient, anonymous, becomes_true, wait }
import ./helpers {
  add_feature, dot_in, feature_named, fill_in, invited, join_by_form, joined, open_gym, position,
  respond, restart_server, retire, signed_in, surveyed_gym,
}
import ./main { play }
import ./people

with scenarios

test "everyone sees the same list, where the loudest gripe comes last" with test_tabs {
  play(() => {
    (meg, ann) = surveyed_gym()
    for member in [meg, ann, joined("di")] {
      tab = member.open_tab("/")
      expect tab.is_visible("3 responses so far. Everyone gets 20 points to spend.")
      expect tab.texts(css(".repairs .name")) == ["Showers", "Hours", "Parking", "Music"]
      expect tab.texts(css(".repairs .place")) == ["1", "2", "3", "4"]
      expect tab.texts(css(".repairs .score")) == ["56", "11", "8", "4"]
      expect tab.texts(css(".repairs .verdict"))
        == ["Real problem", "Valued", "Doing fine", "Minor gripe"]
      expect tab.texts(css(".repairs small")) == [
        "18 points · rated 2.0 by 2 members",
        "32 points · rated 4.7 by 3 members",
        "9 points · rated 4.0 by 2 members",
        "1 point · rated 1.3 by 3 members",
      ]
      expect (tab.attribute(css(".verdict-valued .bar div"), "style") else "").contains("19%")
      expect tab.texts(css(".highlights .name")) == ["Showers", "Music", "Hours"]
      expect tab.is_visible("3 rated it poor or awful, but it has only 1 point")
    }
  })
}

test "the example in README.md gives the list that it shows" with test_tabs {
  play(() => {
    own = signed_in("meg").open_tab("/")
    for step in ["List your features", "Add Showers", "Add Parking", "Add Music", "Respond"] {
      own.click(step)
    }

    fill_in(own, [("Showers", 1, 12), ("Parking", 3, 8), ("Music", 1, 0)])
    own.click("Save response")
    anns = open_tab("/", browser: "private")
    join_by_form(anns, "ann")
    anns.click("Respond")
    fill_in(anns, [("Showers", 2, 10), ("Parking", 4, 9), ("Music", 2, 1)])
    anns.click("Save response")
    wait(5s)
    for tab in [own, anns] {
      cells = tab.texts(css(".repairs :is(.place, .name, .verdict, .score, small)"))
      expect cells.chunks(5).map(row => row.join("|")) == [
        "1|Showers|Real problem|78|22 points · rated 1.5 by 2 members",
        "2|Parking|Valued|25|17 points · rated 3.5 by 2 members",
        "3|Music|Minor gripe|3|1 point · rated 1.5 by 2 members",
      ]
    }
  })
}

test "an open list follows a replaced response, and keeps nothing of the old one" with test_tabs {
  play(() => {
    (meg, ann) = surveyed_gym()
    tab = meg.open_tab("/")
    respond(ann, [("Parking", 1, 4), ("Hours", 5, 16)])
    expect becomes_true(10s, () => tab.texts(css(".repairs .score")) == ["16", "16", "11", "4"])
    expect tab.texts(css(".repairs .place")) == ["1", "1", "3", "4"]
    expect tab.is_visible("Showers, Parking") and tab.is_visible("Tied, with a score of 16 each")
    expect tab.is_visible("1 point · rated 1.5 by 2 members")
    expect tab.has_text(css("main"), "3 responses so far.")
  })
}

test "the list says so when there's nothing to rate, count or fix" with test_tabs {
  play(() => {
    meg = signed_in("meg")
    expect meg.open_tab("/").is_visible("List your features")
    expect not joined("ann").open_tab("/").is_visible("List your features")
    _ = add_feature(meg, "Sauna")
    expect meg.open_tab("/").has_text(css(".empty"), "Nobody has responded yet.")
    respond(meg, [("Sauna", 5, 20)])
    expect meg.open_tab("/").texts(css(".highlights .name")) == ["Nothing, for now", "Sauna"]
  })
}

test "a visitor can't see the results" {
  play(() => {
    expect anonymous().send(Server.results.all()) fails e and e.kind is :signed_out
    id = add_feature(signed_in("meg"), "Sauna")
    expect anonymous().send(Server.results.one(id)) fails e and e.kind is :signed_out
  })
}

test "neither disabling a critic nor a restart changes the results" {
  play(() => {
    ((meg, _), (di, di_id)) = (surveyed_gym(), invited("di"))
    respond(di, [("Music", 1, 20)])
    before = meg.send(Server.results.all())
    meg.send(Server.people.set_disabled(di_id, true))
    expect meg.send(Server.people.withdraw(di_id)) fails _
    restart_server()
    expect meg.send(Server.results.all()) == before and before.entries[0].tally.score == 84
  })
}

test "a feature's page shows the sum behind its score, and the reader's own part" with test_tabs {
  play(() => {
    (meg, _) = surveyed_gym()
    tab = signed_in("bo").open_tab("/")
    tab.click(css(".repairs a", text: "Showers"))
    expect tab.texts(css(".stats dd")) == ["1", "56", "18", "2.0"]
    expect tab.texts(css(".wide tbody td")).chunks(5).map(row => row.join("|")) == [
      "1 Awful|1|10|4|40",
      "2 Poor|0|0|3|0",
      "3 Okay|1|8|2|16",
      "4 Good|0|0|1|0",
      "5 Great|0|0|0|0",
    ]
    expect tab.is_visible("You rated it 3, which is 2 short, and gave it 8 points. That adds 16.")

    retire(meg, "Showers")
    office = meg.open_tab(tab.address())
    expect office.texts(css(".stats dd")) == ["–", "56", "18", "2.0"]
    expect not office.has_text(css("main"), "You rated")
    office.visit("/results/made-up")
    expect office.is_visible("That feature isn't on the list.")
  })
}

test "the highlights pick the loudest and the most valued, and an unrated feature has no dot"
    with test_tabs {
  play(() => {
    meg = open_gym()
    for name in ["Sauna", "Pool", "Wifi"] { _ = add_feature(meg, name) }
    respond(meg, [
      ("Showers", 1, 6), ("Parking", 4, 10), ("Music", 1, 1), ("Hours", 5, 3), ("Wifi", 2, 0),
    ])
    respond(joined("bo"), [("Showers", 1, 6), ("Hours", 5, 14), ("Pool", 5, 0), ("Wifi", 2, 0)])
    tab = meg.open_tab("/")
    expect tab.texts(css(".highlights .name")) == ["Showers", "Wifi", "Hours"]
    expect tab.texts(css(".verdict-unrated .name")) == ["Sauna"] and tab.count(css(".dot")) == 6
    expect dot_in(tab, "fine") == ("Pool", "438.0", "370.0")

    // An even share is 40 / 7 points, and on this chart each is 16.4 high.
    expect position(tab, ".quarter.verdict-fine rect", "y") == "276.3"
  })
}

test "pages that follow one feature each show their own part, until their member is disabled"
    with test_tabs {
  play(() => {
    ((meg, ann), (di, di_id)) = (surveyed_gym(), invited("di"))
    address: Text = "/results/{feature_named(meg, "Showers").id}"
    (anns, dis) = (ann.open_tab(address), di.open_tab(address))
    retire(meg, "Showers")
    expect becomes_true(10s, () => anns.is_visible("Retired") and dis.is_visible("Retired"))
    expect anns.is_visible("You rated it 1, which is 4 short, and gave it 10 points. That adds 40.")
    expect not dis.has_text(css("main"), "You rated")

    meg.send(Server.people.set_disabled(di_id, true))
    respond(ann, [("Music", 1, 20)])
    wait(1m)
    new_totals = `"score":16,"points":8`
    expect anns.received_text().contains(new_totals)
    expect not dis.received_text().contains(new_totals)
  })
}

// Each of these members puts all their points on the showers. This returns the manager.
fn gym_with_showers_rated(fours: Int, threes: Int) -> TestClient {
  meg = open_gym()
  for i in 0..fours + threes {
    respond(joined("member{i}"), [("Showers", if i < fours { 4 } else { 3 }, 20)])
  }

  meg
}

test "an average just short of being liked is 3.4 wherever it's written or read out"
    with test_tabs {
  play(() => {
    meg = gym_with_showers_rated(fours: 6, threes: 7)
    expect_showers(meg, "400", "Real problem", points: 260, average: "3.4", raters: 13)
    respond(meg, [("Showers", 4, 20)])
    expect_showers(meg, "420", "Valued", points: 280, average: "3.5", raters: 14)
  })
}

fn expect_showers(
  reader: TestClient,
  score: Str,
  label: Str,
  points: Int,
  average: Str,
  raters: Int,
) {
  tab = reader.open_tab("/")
  summary: Text = "{points} points · rated {average} by {raters} members"
  expect tab.texts(css(".repairs small"))[0] == summary
  expect tab.texts(css(".repairs .verdict"))[0] == label
  expect tab.texts(css(".leader dd")) == ["Showers", summary]
  for name in ["aria-label", "data-tip"] {
    expect tab.attribute(css(".dot"), name) == "Showers: {summary}"
  }

  tab.click(css(".repairs a", text: "Showers"))
  expect tab.texts(css(".stats dd")).join(" ") == "1 {score} {points} {average}"
}

test "an average of exactly 3.45 is 3.4, even once it's retired, but its dot is at 3.45"
    with test_tabs {
  play(() => {
    meg = gym_with_showers_rated(fours: 9, threes: 11)
    expect_showers(meg, "620", "Real problem", points: 400, average: "3.4", raters: 20)
    expect position(meg.open_tab("/"), ".dot circle", "cx") == "295.4"
    retire(meg, "Showers")
    tab = meg.open_tab("/")
    expect tab.texts(css(".retired small")) == ["400 points · rated 3.4 by 20 members"]
    tab.click(css(".retired a"))
    expect tab.texts(css(".stats dd")) == ["–", "620", "400", "3.4"]
  })
}
