// A member's response, once the round that it was saved in has closed.
import test_tabs { css }
import server/scenarios { wait }
import ./helpers {
  Members, add_feature, fill_in, first_round, joined, open_feature, post_stage, respond, retire,
  saved_marks, start_round, totals,
}
import ./main { play }
import ./responses
import ./results
import ./rounds

with scenarios, test_tabs

test "a member is asked again, and their filled-in form counts only once it's saved" {
  play(() => {
    Members { meg, ann, bo, cy } = first_round()
    start_round(meg)
    expect not meg.open_tab("/").is_visible("Respond again")
    tab = open_feature(ann, "Showers")
    expect not tab.has_text(css("main"), "That adds")
    tab.click("Results")
    expect tab.has_text(css("main"), "Your response is from Round 1. Please respond again")
    tab.click("Respond again")
    expect tab.texts(css(".alert")) == [
      "This is filled in from your response in Round 1. It won't count in Round 2 until you save it.",
    ]
    expect tab.is_checked("Showers: 1, Awful") and tab.value("Points for Showers") == "12"
    tab.click("Showers: 5, Great")
    tab.click("Save response")
    expect tab.texts(css(".repairs .score")) == ["16", "0", "0", "0"]
    expect tab.is_visible("Change your response") and not tab.has_text(css("main"), "respond again")

    bo.open_tab("/respond").click("Save response")
    _ = cy.open_tab("/respond")
    expect totals(meg.send(Server.results.all())) == (2, [30, 21, 20, 0])
  })
}

test "points on a retired feature come back, and nothing says that an old response counts" {
  play(() => {
    Members { meg, ann, bo, .. } = first_round()
    start_round(meg)
    respond(ann, [("Showers", 5, 12), ("Parking", 3, 8), ("Sauna", 4, 0)])
    wait(1m)
    for name in ["Parking", "Sauna"] { retire(meg, name) }
    post_stage(meg, "Showers", :fixed)
    for round in [3, 4] {
      start_round(meg)
      tab = ann.open_tab("/")
      tab.click("Update your ratings")
      expect tab.is_checked("Showers: 5, Great") and tab.value("Points for Showers") == "12"
      expect tab.is_visible("Fixed since you rated it") and tab.is_visible("8 points left to spend")
      expect tab.texts(css(".alert")) == [
        Text(
          "This is filled in from your response in Round 2. It won't count in Round {round} until you save it."
        ),
        "Parking has been retired, so you can spend the 8 points you gave it on something else.",
        "Sauna has been retired, so saving will drop your rating of it.",
      ]
      expect not tab.has_text(css("main"), "counts")
      respond(bo, [("Music", 2, 20)])
    }
  })
}

test "withdrawing blanks the form, typing and all, and leaves a closed round's totals" {
  play(() => {
    Members { meg, bo, .. } = first_round()
    start_round(meg)
    if each(false, true) { respond(bo, saved_marks(bo)) }
    tab = bo.open_tab("/respond")
    if each(false, true) { fill_in(tab, [("Showers", 4, 7), ("Sauna", 2, 3)]) }
    tab.click("Withdraw")
    expect tab.has_text(css("dialog"), "Closed rounds keep their totals.")
    tab.click("Withdraw it")
    if each(false, true) { tab.reload() }
    expect tab.texts(css(".ratings label:has(:checked)")) == List.filled(4, Text("Don't use"))
    expect tab.is_visible("20 points left to spend") and tab.count(css(".alert")) == 0
    expect saved_marks(bo).is_empty() and bo.send(Server.results.all()).response_count == 0
    expect totals(bo.send(Server.rounds.one(1)).results) == (3, [93, 51, 20, 0])

    fill_in(tab, [("Showers", 3, 20)])
    tab.click("Save response")
    expect saved_marks(bo) == [("Showers", 3, 20)]
  })
}

// ## When the round changes under a form

fn stop_notice(round: Int) -> Text {
  "That wasn't saved, because Round {round} has started. Your entries are still here. Save again to count them in it."
}

test "the first Save is stopped and keeps what was typed, and the second counts in the new round" {
  (has_responded, page_has_heard, list_changes) =
    (each(false, true), each(false, true), each(false, true))
  play(() => {
    Members { meg, ann, .. } = first_round()
    member = if has_responded { ann } else { joined("di") }
    (tab, saved) = (member.open_tab("/respond"), saved_marks(member))
    fill_in(tab, [("Showers", 4, 11), ("Parking", 2, 9)])
    if not page_has_heard {
      tab.set_network(:late_request(2s))
      tab.click("Save response")
    }

    start_round(meg)
    if list_changes { _ = add_feature(meg, "Pool") }
    wait(10s)
    tab.set_network(:ok)
    if page_has_heard { tab.click("Save response") }
    expect tab.is_visible(stop_notice(2)) and saved_marks(member) == saved
    expect tab.is_checked("Showers: 4, Good") and tab.value("Points for Showers") == "11"

    tab.click("Save response")
    expect totals(meg.send(Server.results.all())) is (1, [27, 11, 0, ..])
    expect totals(meg.send(Server.rounds.one(1)).results) == (3, [93, 51, 20, 0])
  })
}

test "a form that wasn't touched is stopped too, and again by each new round" {
  play(() => {
    Members { meg, ann, bo, .. } = first_round()
    tab = ann.open_tab("/respond")
    for round in [2, 3] {
      respond(bo, [("Music", 1, 20)])
      start_round(meg)
      wait(10s)
      tab.click("Save response")
      expect tab.is_visible(stop_notice(round))
      expect meg.send(Server.results.all()).response_count == 0
    }

    tab.click("Save response")
    expect totals(meg.send(Server.results.all())) == (1, [48, 16, 0, 0])
  })
}

test "a save whose reply was lost stays in its round, though it's sent again after the close" {
  play(() => {
    Members { meg, ann, .. } = first_round()
    tab = ann.open_tab("/respond")
    (is_changed, page_gives_up) = (each(false, true), each(false, true))
    if is_changed { tab.click("Showers: 2, Poor") }
    wait(1m)
    saved_at = ann.send(Server.responses.mine()).saved_at
    tab.set_network(:lost_reply(if page_gives_up { 1000 } else { 2 }))
    tab.click("Save response")
    expect ann.send(Server.responses.mine()).saved_at != saved_at and tab.address() == "/respond"
    start_round(meg)
    wait(2m)
    tab.set_network(:ok)
    wait(1m)
    if page_gives_up { tab.click("Save response") }

    // That press is a new Save, so the new round stops it.
    expect tab.is_visible(if page_gives_up { stop_notice(2) } else { "Respond again" })
    expect meg.send(Server.results.all()).response_count == 0
    expect totals(meg.send(Server.rounds.one(1)).results)
      == (3, [if is_changed { 81 } else { 93 }, 51, 20, 0])

    if page_gives_up {
      // If Stet stopped that press for her saved value's change, it has yet to settle the lost one.
      if is_changed {
        tab.click("Save response")
        expect tab.has_text(css("main"), "Your earlier try was saved, so this one wasn't sent.")
      }

      tab.click("Save response")
      expect meg.send(Server.results.all()).response_count == 1
    }
  })
}
