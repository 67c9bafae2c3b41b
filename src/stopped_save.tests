// When a member's Save is stopped, since a round has started, or the features or her saved response
// have changed under her unsaved entries.
import calls { Edit, Seen }
import test_tabs { BrowserTab, css, in_row }
import server/scenarios { TestClient, wait }
import ../share/scale { rating_word, ratings }
import ./features { Wording }
import ./helpers {
  Mark, Members, add_feature, feature_named, fill_in, first_round, joined, open_gym, post_stage,
  remove, rename, respond, retire, saved_marks, start_round, totals, withdraw_response,
}
import ./main { play }
import ./responses
import ./results
import ./rounds

with scenarios, test_tabs

const change_notice = "That wasn't saved, because the features or your saved response have changed since you filled this in. Check it, and save again."

fn new_round_notice(round: Int) -> Text {
  "That wasn't saved, because Round {round} has started. Your entries are still here. Save again to count them in it."
}

// ## A new round

test "the first Save is stopped and keeps what was typed, and the second counts in the new round" {
  (has_responded, page_has_heard, list_changes) =
    (each(false, true), each(false, true), each(false, true))
  play(() => {
    Members { meg, ann, .. } = first_round()
    member = if has_responded { ann } else { joined("di") }
    (tab, saved) = (member.open_tab("/respond"), saved_marks(member))
    fill_in(tab, [("Showers", 4, 11), ("Parking", 2, 9)])
    if not page_has_heard {
      tab.set_network(:late_request(2s))
      tab.click("Save response")
    }

    start_round(meg)
    if list_changes { _ = add_feature(meg, "Pool") }
    wait(10s)
    tab.set_network(:ok)
    if page_has_heard { tab.click("Save response") }
    expect tab.is_visible(new_round_notice(2)) and saved_marks(member) == saved
    expect tab.is_checked("Showers: 4, Good") and tab.value("Points for Showers") == "11"

    tab.click("Save response")
    expect totals(meg.send(Server.results.all())) is (1, [27, 11, 0, ..])
    expect totals(meg.send(Server.rounds.one(1)).results) == (3, [93, 51, 20, 0])
  })
}

test "a form that wasn't touched is stopped too, and again by each new round" {
  play(() => {
    Members { meg, ann, bo, .. } = first_round()
    tab = ann.open_tab("/respond")
    for round in [2, 3] {
      respond(bo, [("Music", 1, 20)])
      start_round(meg)
      wait(10s)
      tab.click("Save response")
      expect tab.is_visible(new_round_notice(round))
      expect meg.send(Server.results.all()).response_count == 0
    }

    tab.click("Save response")
    expect totals(meg.send(Server.results.all())) == (1, [48, 16, 0, 0])
  })
}

test "a save whose reply was lost stays in its round, though it's sent again after the close" {
  play(() => {
    Members { meg, ann, .. } = first_round()
    tab = ann.open_tab("/respond")
    (is_changed, page_gives_up) = (each(false, true), each(false, true))
    if is_changed { tab.click("Showers: 2, Poor") }
    wait(1m)
    saved_at = ann.send(Server.responses.mine()).saved_at
    tab.set_network(:lost_reply(if page_gives_up { 1000 } else { 2 }))
    tab.click("Save response")
    expect ann.send(Server.responses.mine()).saved_at != saved_at and tab.address() == "/respond"
    start_round(meg)
    wait(2m)
    tab.set_network(:ok)
    wait(1m)
    if page_gives_up { tab.click("Save response") }

    // That press is a new Save, so the new round stops it.
    expect tab.is_visible(if page_gives_up { new_round_notice(2) } else { "Respond again" })
    expect meg.send(Server.results.all()).response_count == 0
    expect totals(meg.send(Server.rounds.one(1)).results)
      == (3, [if is_changed { 81 } else { 93 }, 51, 20, 0])

    if page_gives_up {
      // If Stet stopped that press for her saved value's change, it has yet to settle the lost one.
      if is_changed {
        tab.click("Save response")
        expect tab.has_text(css("main"), "Your earlier try was saved, so this one wasn't sent.")
      }

      tab.click("Save response")
      expect meg.send(Server.results.all()).response_count == 1
    }
  })
}

// ## A change while the form is open

test "a member is told if a feature goes while they're rating it, and can still finish" {
  play(() => {
    (meg, ann) = (open_gym(), joined("ann"))
    tab = ann.open_tab("/respond")
    fill_in(tab, [("Showers", 2, 12), ("Music", 1, 8)])
    if each(true, false) { retire(meg, "Music") } else { remove(meg, "Music") }
    wait(3s)  // A page ignores keys for a moment after the field that was being typed in has gone.
    expect tab.has_text(css("body"), "Music was taken off the list.")
    expect tab.is_visible("8 points left to spend")

    // The first press after someone else's change only asks her to look the form over.
    tab.type("Points for Showers", "20")
    tab.click("Save response")
    expect tab.has_text(css("main"), "That wasn't saved") and saved_marks(ann).is_empty()
    tab.click("Save response")
    expect saved_marks(ann) == [("Showers", 2, 20)]
  })
}

test "a rating isn't saved unseen under a feature's new name" {
  play(() => {
    (meg, ann) = (open_gym(), joined("ann"))
    tab = ann.open_tab("/respond")
    fill_in(tab, [("Music", 1, 20)])
    tab.set_network(:late_request(2s))
    tab.click("Save response")
    rename(meg, "Music", "Towels")
    wait(20s)
    expect saved_marks(ann).is_empty()
    expect tab.is_visible("Towels") and tab.has_text(css("main"), "changed")
  })
}

// ## After a reload

// Di has no response. Her entries would add 12×3 = 36 to Parking's score, and 8×4 = 32 to Sauna's.
fn unsaved_form(di: TestClient) -> BrowserTab {
  tab = di.open_tab("/respond")
  fill_in(tab, [("Parking", 2, 12), ("Sauna", 1, 8)])
  tab
}

fn repair_list(tab: BrowserTab) -> Text {
  tab.texts(css(".repairs .name, .repairs .score")).join(" ")
}

fn shown_marks(tab: BrowserTab) -> List<(Text, Int, Int)> {
  var marks = List<(Text, Int, Int)>()
  for name in tab.texts(css(".line-title strong")) {
    rating =
      ratings.first_where(it => tab.is_checked("{name}: {it}, {rating_word(it)}")) else continue
    marks.push((name, rating, tab.value("Points for {name}").to_int() else panic("it's a number")))
  }

  marks
}

test "after a reload, a rating isn't saved unseen under a feature's new name" {
  play(() => {
    (meg, di) = (first_round().meg, joined("di"))
    tab = unsaved_form(di)
    rename(meg, "Sauna", "Towels")
    wait(5s)
    tab.reload()
    tab.click("Save response")
    expect saved_marks(di).is_empty() and tab.is_visible(change_notice)
    expect totals(meg.send(Server.results.all())) == (3, [93, 51, 20, 0])

    tab.click("Towels: don't use")
    tab.type("Points for Parking", "20")
    tab.click("Save response")
    expect saved_marks(di) == [("Parking", 2, 20)]
  })
}

test "after a reload, the first Save works unless the features have changed" {
  play(() => {
    (meg, di) = (first_round().meg, joined("di"))
    tab = unsaved_form(di)
    is_added = each(false, true)
    if is_added { _ = add_feature(meg, "Pool") }
    wait(5s)
    tab.reload()
    if is_added {
      tab.click("Save response")
      expect saved_marks(di).is_empty() and tab.is_visible(change_notice)
    }

    tab.click("Save response")
    expect saved_marks(di) == [("Parking", 2, 12), ("Sauna", 1, 8)]
  })
}

test "after a reload, unsaved entries aren't mixed unseen with another device's response" {
  play(() => {
    (_, di) = (first_round(), joined("di"))
    respond(di, [("Showers", 1, 10), ("Parking", 3, 10)])
    tab = di.open_tab("/respond")
    tab.click("Showers: 4, Good")
    respond(di, [("Showers", 1, 10), ("Music", 2, 10)])
    wait(5s)
    tab.reload()
    tab.click("Save response")
    expect saved_marks(di) == [("Showers", 1, 10), ("Music", 2, 10)]
    expect tab.is_visible(change_notice)
  })
}

test "a new description and news of a repair stop no Save, with or without a reload" {
  play(() => {
    meg = first_round().meg
    tab = unsaved_form(joined("di"))
    sauna = feature_named(meg, "Sauna")
    described = Wording { name: "Sauna", description: "Heat and benches" }
    _ = meg.send(Server.features.reword(sauna.id, Edit.of(sauna.wording, described)))
    post_stage(meg, "Parking", :fixed)
    wait(5s)
    if each(false, true) { tab.reload() }
    tab.click("Save response")
    expect repair_list(tab) == "Showers 93 Parking 87 Sauna 32 Music 20"
  })
}

test "a round that started before a reload stops no Save" {
  play(() => {
    meg = first_round().meg
    tab = unsaved_form(joined("di"))
    start_round(meg)
    wait(5s)
    tab.reload()
    expect shown_marks(tab) == [("Parking", 2, 12), ("Sauna", 1, 8)]
    tab.click("Save response")
    expect tab.is_visible("Round 2")
    expect repair_list(tab) == "Parking 36 Sauna 32 Showers 0 Music 0"
    expect totals(meg.send(Server.rounds.one(1)).results) == (3, [93, 51, 20, 0])
  })
}

test "one stop gives both reasons, for a change before a reload and a round after it" {
  play(() => {
    (meg, di) = (first_round().meg, joined("di"))
    tab = unsaved_form(di)
    _ = add_feature(meg, "Pool")
    wait(5s)
    tab.reload()
    start_round(meg)
    wait(5s)
    tab.click("Save response")
    expect saved_marks(di).is_empty()
    expect tab.texts(css(".stops .alert")) == [new_round_notice(2), change_notice]

    tab.click("Save response")
    expect tab.is_visible("Round 2")
    expect repair_list(tab) == "Parking 36 Sauna 32 Showers 0 Music 0 Pool 0"
  })
}

test "once she has been told of a change, another reload doesn't stop her again" {
  play(() => {
    (meg, di) = (first_round().meg, joined("di"))
    tab = unsaved_form(di)
    _ = add_feature(meg, "Pool")
    wait(5s)
    tab.reload()
    tab.click("Save response")
    expect saved_marks(di).is_empty() and tab.is_visible(change_notice)
    tab.reload()
    tab.click("Save response")
    expect saved_marks(di) == [("Parking", 2, 12), ("Sauna", 1, 8)]
  })
}

test "a change stops no Save once she has discarded the entries from before it" {
  play(() => {
    meg = first_round().meg
    tab = unsaved_form(joined("di"))
    rename(meg, "Sauna", "Towels")
    wait(5s)
    tab.reload()
    tab.click("Discard")
    fill_in(tab, [("Towels", 4, 20)])
    tab.click("Save response")
    expect repair_list(tab) == "Showers 93 Parking 51 Music 20 Towels 20"
  })
}

// ## Any change, and any way back to the form

// Each of these but `add` can be undone by another.
type Change = rename | add | move | retire | save_elsewhere | withdraw
type Changes = List<Change> where it.size <= 2
type Return = reload | link | back | new_tab

// The club's fourth feature, which Di's saved response never rates.
fn renamed_one(meg: TestClient, id: Str) -> Text {
  (meg.send(Server.features.list()).first_where(it => it.id == id)
    else panic("it stays")).wording.name
}

fn Change.make(self, meg: TestClient, di: TestClient, id: Str) {
  listed = meg.send(Server.features.list())
  match self {
    :rename => {
      name = renamed_one(meg, id)
      rename(meg, name, if name == "Hours" { "Towels" } else { "Hours" })
    }
    :add => _ = add_feature(meg, "Court {listed.size}")
    :move => meg.send(Server.features.move(listed[1].id, listed[0].id))
    :retire => {
      music = feature_named(meg, "Music")
      meg.send(Server.features.set_retired(Seen.of(music), not music.is_retired))
    }
    :save_elsewhere => {
      parking: Mark = ("Parking", if saved_marks(di).has(("Parking", 3, 10)) { 2 } else { 3 }, 10)
      respond(di, [("Showers", 1, 10), parking])
    }
    :withdraw => if not saved_marks(di).is_empty() { withdraw_response(di) }
  }

  wait(5s)
}

// The names that she's asked about, in order, and what she has saved.
fn standing(di: TestClient) -> (List<Text>, List<Mark>) {
  (di.send(Server.responses.mine()).sheet.lines.map(it => it.name), saved_marks(di))
}

test "a first Save goes through just if nothing has changed since she typed" (
  has_responded: Bool,
  while_open: Changes,
  while_away: Changes,
  way: Return,
) {
  set_time_limit(5m)
  play(() => {
    (meg, di) = (open_gym(), joined("di"))
    id = feature_named(meg, "Hours").id
    if has_responded { respond(di, [("Showers", 1, 10), ("Parking", 3, 10)]) }
    var tab = di.open_tab("/respond"), has_changed = false
    typed_over = standing(di)
    fill_in(tab, [("Showers", 4, 10), ("Parking", 3, 10), ("Hours", 1, 0)])
    for change in while_open {
      change.make(meg, di, id)
      has_changed = has_changed or standing(di) != typed_over
      tab.click("{renamed_one(meg, id)}: 2, Poor")
    }

    typed = shown_marks(tab)
    match way {
      :reload => tab.set_network(:offline)
      :link | :back => tab.click("Results")
      :new_tab => tab.close()
    }

    for change in while_away { change.make(meg, di, id) }
    has_changed = has_changed or standing(di) != typed_over
    match way {
      :reload => {
        tab.reload()
        tab.set_network(:ok)
        tab.reload()
      }
      :link => tab.click("Respond")
      :back => tab.back()
      :new_tab => tab = di.open_tab("/respond")
    }

    wait(5s)
    saved = saved_marks(di)
    if has_changed and tab.is_visible("These couldn't be put back:") {
      expect tab.is_checked("{renamed_one(meg, id)}: don't use")
      expect not tab.is_checked("Showers: 4, Good")
      return
    }

    if has_changed {
      // A withdrawal takes away the entries that she didn't type.
      if tab.is_disabled("Save response") { fill_in(tab, [("Showers", 4, 10), ("Parking", 3, 10)]) }
      tab.click("Save response")
      expect saved_marks(di) == saved and tab.has_text(css("main"), "That wasn't saved, because")

      // Stet asks about each entry that was changed on both devices.
      for name in ["Showers", "Parking"] {
        if tab.is_visible(in_row(name, "Keep mine")) { tab.click(in_row(name, "Keep mine")) }
      }
    }

    meant = if has_changed { shown_marks(tab) } else { typed }
    tab.click("Save response")
    expect saved_marks(di).map(it => (it.0, Int(it.1), Int(it.2))) == meant
  })
}
