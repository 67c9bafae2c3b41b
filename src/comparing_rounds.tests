// Whether a repair helped, going by one round against another.
import test_tabs { BrowserTab, css }
import server/scenarios
import ./helpers {
  Members, bring_back, first_round, joined, open_feature, respond, retire, saved_marks, start_round,
  withdraw_response,
}
import ./main { play }

with scenarios, test_tabs

test "each rated feature is compared with the round before, per response" {
  play(() => {
    Members { meg, ann, bo, .. } = first_round()
    start_round(meg)
    tab = ann.open_tab("/")
    expect tab.has_text(css(".empty"), "Nobody has responded yet in Round 2.")
    tab.click("See the results of Round 1")
    expect tab.texts(css(".comparison"))
      == ["31.0 per response", "17.0 per response", "6.7 per response"]

    respond(ann, [("Showers", 5, 12), ("Parking", 3, 8)])
    tab.visit("/")
    expect tab.is_visible("Early results: 1 response so far, against 3 in Round 1.")
    expect tab.texts(css(".verdict-unrated .name")) == ["Music", "Sauna"]
    expect tab.texts(css(".comparison"))
      == ["16.0 per response, down from 17.0", "0.0 per response, down from 31.0"]

    respond(bo, saved_marks(bo))
    for address in ["/", "/rounds/2"] {
      if address != "/" { start_round(meg) }
      tab.visit(address)
      expect not tab.has_text(css("main"), "Early results")
      expect tab.texts(css(".comparison")) == [
        "15.0 per response, down from 31.0",
        "10.5 per response, down from 17.0",
        "10.0 per response, up from 6.7",
      ]
    }
  })
}

test "a feature isn't compared if it was unrated or retired as the round before closed" {
  play(() => {
    Members { meg, ann, bo, .. } = first_round()
    start_round(meg)
    for member in [ann, bo] { respond(member, saved_marks(member)) }
    withdraw_response(bo)
    retire(meg, "Parking")
    start_round(meg)
    bring_back(meg, "Parking")
    respond(bo, [("Music", 2, 20), ("Parking", 1, 0)])
    expect bo.open_tab("/").texts(css(".comparison")) == ["60.0 per response", "0.0 per response"]
  })
}

test "results stop being early at exactly half of the last round's responses" {
  play(() => {
    Members { meg, ann, bo, .. } = first_round()
    respond(joined("di"), [("Sauna", 5, 20)])
    start_round(meg)
    expect not ann.open_tab("/").has_text(css("main"), "Early results")
    respond(ann, [("Sauna", 5, 20)])
    expect ann.open_tab("/").is_visible("Early results: 1 response so far, against 4 in Round 1.")
    respond(bo, [("Sauna", 5, 20)])
    expect not ann.open_tab("/").has_text(css("main"), "Early results")
  })
}

test "an empty round links to the last one, even if there's nothing to rate" {
  play(() => {
    meg = first_round().meg
    start_round(meg)
    for name in ["Showers", "Parking", "Music", "Sauna"] { retire(meg, name) }
    tab = meg.open_tab("/")
    expect tab.is_visible("List your features") and tab.is_visible("See the results of Round 1")
  })
}

fn history(tab: BrowserTab) -> List<Text> {
  tab.texts(css(".history tbody td")).chunks(6).map(row => row.join("|"))
}

test "a feature's history has each round in which it was rated, newest first" {
  play(() => {
    Members { meg, ann, bo, .. } = first_round()
    start_round(meg)
    respond(ann, [("Showers", 5, 12), ("Parking", 3, 8)])
    respond(bo, saved_marks(bo))
    tab = open_feature(ann, "Showers")
    expect history(tab) == ["Round 2 (open)|2|1|30|15.0|3.5", "Round 1|3|1|93|31.0|1.7"]
    tab.click("Round 1")
    expect tab.texts(css(".stats dd")) == ["1", "93", "27", "1.7"]
    expect not open_feature(ann, "Sauna").is_visible("History")

    withdraw_response(bo)
    retire(meg, "Parking")
    start_round(meg)
    respond(bo, [("Music", 2, 20)])
    expect history(open_feature(ann, "Music"))
      == ["Round 3 (open)|1|1|60|60.0|2.0", "Round 1|3|3|20|6.7|1.0"]
    expect history(open_feature(ann, "Parking"))
      == ["Round 2|1|Retired|16|16.0|3.0", "Round 1|3|2|51|17.0|3.3"]
  })
}

test "a long history goes on to a second page" {
  play(() => {
    meg = first_round().meg
    for _ in 2..=26 {
      start_round(meg)
      respond(meg, [("Showers", 4, 20)])
    }

    tab = open_feature(meg, "Showers")
    expect history(tab).size == 25 and history(tab)[1] == "Round 25|1|1|20|20.0|4.0"
    tab.click("Next page")
    expect history(tab) == ["Round 1|3|1|93|31.0|1.7"]
  })
}
