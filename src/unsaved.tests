// A member's unsaved entries, when the features or her saved response change under them.
import test_tabs { css }
import server/scenarios { wait }
import ./account { joined }
import ./features { add_feature, rename }
import ./main { play }
import ./responses { fill_in, respond, saved_marks }
import ./results
import ./rounds { first_round, totals }

with scenarios, test_tabs

const stop_notice = "That wasn't saved, because the features or your saved response have changed since you filled this in. Check it, and save again."

test "after a reload, a rating isn't saved unseen under a feature's new name" {
  play(() => {
    (meg, di) = (first_round().meg, joined("di"))
    tab = di.open_tab("/respond")
    fill_in(tab, [("Parking", 2, 12), ("Sauna", 1, 8)])
    rename(meg, "Sauna", "Towels")
    wait(5s)
    tab.reload()
    tab.click("Save response")
    expect saved_marks(di).is_empty() and tab.is_visible(stop_notice)
    expect totals(meg.send(Server.results.all())) == (3, [93, 51, 20, 0])

    tab.click("Towels: don't use")
    tab.type("Points for Parking", "20")
    tab.click("Save response")
    expect saved_marks(di) == [("Parking", 2, 20)]
  })
}

test "after a reload, the first Save works unless the features have changed" {
  play(() => {
    (meg, di) = (first_round().meg, joined("di"))
    tab = di.open_tab("/respond")
    fill_in(tab, [("Parking", 2, 12), ("Sauna", 1, 8)])
    is_added = each(false, true)
    if is_added { _ = add_feature(meg, "Pool") }
    wait(5s)
    tab.reload()
    if is_added {
      tab.click("Save response")
      expect saved_marks(di).is_empty() and tab.is_visible(stop_notice)
    }

    tab.click("Save response")
    expect saved_marks(di) == [("Parking", 2, 12), ("Sauna", 1, 8)]
  })
}

test "after a reload, unsaved entries aren't mixed unseen with another device's response" {
  play(() => {
    (_, di) = (first_round(), joined("di"))
    respond(di, [("Showers", 1, 10), ("Parking", 3, 10)])
    tab = di.open_tab("/respond")
    tab.click("Showers: 4, Good")
    respond(di, [("Showers", 1, 10), ("Music", 2, 10)])
    wait(5s)
    tab.reload()
    tab.click("Save response")
    expect saved_marks(di) == [("Showers", 1, 10), ("Music", 2, 10)]
    expect tab.texts(css("main [role=alert]")) == [stop_notice]
  })
}
