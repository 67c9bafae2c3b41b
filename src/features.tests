import tasks
import test_tabs { css }
import server/scenarios { anonymous, wait }
import ./helpers {
  add_feature, feature_named, joined, open_feature, open_gym, post_stage, remove, rename, respond,
  retire, saved_marks, saving, signed_in, surveyed_gym,
}
import ./main { play }
import ./responses
import ./results

with scenarios

test "a manager lists features, but not the same one twice" with test_tabs {
  play(() => {
    tab = signed_in("meg").open_tab("/features")
    for name in ["Showers", " Parking ", "SHOWERS"] {
      tab.type("Name", name)
      tab.click("Add feature")
    }

    expect tab.is_visible("There's already a feature called “Showers”.")
    expect tab.texts(css(".feature-name")) == ["Showers", "Parking"]
  })
}

test "a manager adds common features, renames one and deletes another" with test_tabs {
  play(() => {
    tab = signed_in("meg").open_tab("/features")
    for step in ["Add Music", "Add Parking", "Edit Music"] { tab.click(step) }
    tab.type("Feature name", "Playlists")
    for step in ["Save", "Delete Parking", "Delete it"] { tab.click(step) }
    expect tab.texts(css(".feature-name")) == ["Playlists"]
  })
}

test "a member can't change the features, and a visitor can't see them" {
  play(() => {
    (_, ann) = (open_gym(), joined("ann"))
    expect add_feature(ann, "Sauna") fails e and e.kind is :forbidden
    expect rename(ann, "Music", "Noise") fails e and e.kind is :forbidden
    expect retire(ann, "Music") fails e and e.kind is :forbidden
    expect remove(ann, "Music") fails e and e.kind is :forbidden
    expect anonymous().send(Server.features.list()) fails e and e.kind is :signed_out
  })
}

test "a feature can't be renamed or deleted while it has a rating, even one with no points" {
  play(() => {
    (meg, ann) = (open_gym(), joined("ann"))
    respond(ann, [("Showers", 1, 20), ("Music", 1, 0)])
    expect rename(meg, "Music", "Towels") fails e and e.message.contains("can't be renamed")
    expect remove(meg, "Music") fails e and e.message.contains("can't be deleted")
    respond(ann, [("Showers", 1, 20)])
    remove(meg, "Music")
  })
}

test "retiring a feature changes no response, and doesn't hide its score" with test_tabs {
  play(() => {
    (meg, ann) = surveyed_gym()
    (marks, results) = (saved_marks(ann), ann.send(Server.results.all()))
    office = meg.open_tab("/features")
    for step in ["Retire Showers", "Retire it"] { office.click(step) }
    expect saved_marks(ann).sorted() == marks.sorted()

    tab = ann.open_tab("/")
    expect tab.texts(css(".repairs .score")) == ["11", "8", "4"]
    expect tab.texts(css(".retired .name")) == ["Showers"] and tab.is_visible("Score 56")
    tab.click("Change your response")
    expect tab.has_text(css(".alert"), "move the 10 points")
      and tab.is_visible("10 points left to spend")

    office.click("Bring back Showers")
    expect ann.send(Server.results.all()) == results
  })
}

test "members are asked in the manager's order, with a new feature last" with test_tabs {
  play(() => {
    (meg, ann) = (open_gym(), joined("ann"))
    [showers, parking, _, hours] = meg.send(Server.features.list()) else panic("there are four")
    meg.send(Server.features.move(hours.id, parking.id))
    meg.send(Server.features.move(showers.id, none))
    _ = add_feature(meg, "Sauna")
    expect ann.send(Server.features.move(hours.id, none)) fails e and e.kind is :forbidden

    office = meg.open_tab("/features")
    office.press_in("Move Music", "space")
    for key in ["up", "space"] { office.press(key) }
    expect ann.open_tab("/respond").texts(css(".line-title strong"))
      == ["Hours", "Music", "Parking", "Showers", "Sauna"]
  })
}

test "news of a repair changes no score, and asks only those who rated it to look again"
    with test_tabs {
  play(() => {
    (meg, ann) = surveyed_gym()
    wait(1h)
    office = open_feature(meg, "Showers")
    office.click("Post news")
    office.type("Repair", "Fixed")
    office.type("Note for members", "New boiler.")
    office.click("Post")
    expect not signed_in("cy").open_tab("/").is_visible("Update your ratings")

    tab = ann.open_tab(office.address())
    expect tab.is_visible("New boiler.") and not tab.is_visible("Post news")
    tab.visit("/")
    expect tab.texts(css(".repairs .score")) == ["56", "11", "8", "4"]
    expect tab.texts(css(".repairs .stage")) == ["Fixed"]
    tab.click("Update your ratings")
    expect tab.texts(css(".line .badge")) == ["Fixed since you rated it"]

    // She still thinks that they're awful, and saving the same answers says so.
    wait(1m)
    tab.click("Save response")
    expect tab.address() == "/" and not tab.is_visible("Update your ratings")
  })
}

test "only a manager posts news, and correcting the note keeps the date" {
  play(() => {
    (meg, fixed) = (open_gym(), News { stage: :fixed })
    music = feature_named(meg, "Music")
    posting = Server.features.post_news(music.id, Edit.of(music.news, fixed))
    expect joined("ann").send(posting) fails e and e.kind is :forbidden
    _ = meg.send(posting)
    fixed_at = feature_named(meg, "Music").stage_since
    wait(1h)
    _ = meg.send(Server.features.post_news(music.id, Edit.of(fixed, News {
      ..fixed,
      note: "Quieter.",
    })))

    expect feature_named(meg, "Music").stage_since == fixed_at
  })
}

test "a direct call can't put points on a retired feature" {
  play(() => {
    (meg, ann) = (open_gym(), joined("ann"))
    with_music = ann.send(saving(ann, [("Music", 1, 20)]))
    retire(meg, "Music")
    seen = ann.send(Server.responses.mine()).sheet
    expect ann.send(Server.responses.save(1, Edit.of(seen, with_music))) fails e
      and e.message.starts_with("Music is no longer on the list.")
  })
}

test "a retired feature keeps its name from a new or a renamed one, whatever the case" {
  play(() => {
    meg = open_gym()
    _ = add_feature(meg, "Café")
    retire(meg, "Café")
    taken = "There's already a feature called “Café”."
    expect add_feature(meg, "CAFÉ") fails e and e.message == taken
    expect rename(meg, "Music", " café ") fails e and e.message == taken
  })
}

test "a rated feature's description can be edited, which changes nothing else" {
  play(() => {
    (meg, _) = surveyed_gym()
    retire(meg, "Music")
    post_stage(meg, "Music", :planned)
    (before, music) = (meg.send(Server.features.list()), feature_named(meg, "Music"))
    wording = Wording { name: "Music", description: "In the weights room" }
    _ = meg.send(Server.features.reword(music.id, Edit.of(music.wording, wording)))
    expect music.is_retired
    expect meg.send(Server.features.list())
      == before.map(it => if it == music { Feature { ..it, wording } } else { it })
  })
}

test "nobody is asked to look again until the repair is done" with test_tabs {
  play(() => {
    (meg, ann) = surveyed_gym()
    wait(1h)
    for stage in [Stage.planned, :under_way, :fixed, :no_plans] {
      post_stage(meg, "Showers", stage)
      expect ann.open_tab("/").is_visible("Update your ratings") == (stage is :fixed)
    }
  })
}

test "an extra space doesn't make a second feature with the same name" with test_tabs {
  play(() => {
    tab = signed_in("meg").open_tab("/features")
    for name in ["Opening hours", "Opening  hours"] {
      tab.type("Name", name)
      tab.click("Add feature")
    }

    expect tab.texts(css(".feature-name")) == ["Opening hours"]
  })
}

test "names clash exactly when they have the same words, however they're spaced" {
  gaps = [" ", "  ", "\t", "\u{a0}", "\u{3000}", " \u{200b} ", "\u{2060} ", " \u{feff}"]
  play(() => {
    meg = open_gym()
    for gap in gaps {
      first: FeatureName = "Court 1{gap}2"
      _ = add_feature(meg, first)
      taken: Text = "There's already a feature called “{first}”."
      for other_gap in gaps {
        same: FeatureName = "{other_gap}COURT{other_gap}1 2\u{200b}"
        expect add_feature(meg, same) fails e and e.message == taken
        expect rename(meg, "Music", same) fails e and e.message == taken
      }

      expect add_feature(meg, "Court 12") succeeds and rename(meg, first, "court 1 2") succeeds
      for name in ["Court 12", "court 1 2"] { remove(meg, name) }
    }
  })
}

test "two clashing names that are already saved can each be kept" {
  var db = State {}
  db.features.insert("a", state.Feature { name: "Opening hours" })
  db.features.insert("b", state.Feature { name: "Opening  hours" })
  expect free_name(db, "b", "Opening  hours") == "Opening  hours"
  expect free_name(db, "b", "Opening hours") fails _
}

test "if a rating races with its feature's deletion, exactly one of them works" {
  play(() => {
    (meg, ann) = (open_gym(), joined("ann"))
    rating = saving(ann, [("Music", 1, 20)])
    deleting = Server.features.delete(Seen.of(feature_named(meg, "Music")))
    simulate(only: [], () => {
      replies = tasks.map_index(2, i => if i == 0 {
        ann.post_call(rating)
      } else {
        meg.post_call(deleting)
      })

      expect replies.count(reply => reply.status() == 200) == 1
      expect replies.all(reply => reply.status() < 500)
    })
  })
}
