// Which dot each name on the chart is beside.
import test_tabs { css }
import server/scenarios
import ./account { joined, signed_in }
import ./features { add_feature }
import ./main { play }
import ./responses { respond }
import ./rounds { start_round }

with scenarios, test_tabs

test "a dot that's hidden behind another doesn't lend it its name" {
  play(() => {
    meg = signed_in("meg")
    for name in ["Showers", "Changing rooms", "Pool", "Parking"] { _ = add_feature(meg, name) }
    for name in ["ann", "bo", "cy"] {
      respond(joined(name), [
        ("Showers", 3, 16), ("Changing rooms", 1, 1), ("Pool", 1, 1), ("Parking", 2, 2),
      ])
    }

    respond(meg, [("Showers", 3, 14), ("Changing rooms", 1, 3), ("Pool", 1, 2), ("Parking", 2, 1)])
    is_closed = each(false, true)
    if is_closed { start_round(meg) }
    tab = meg.open_tab(if is_closed { "/rounds/1" } else { "/" })
    tab.resize(each(1280, 390), 800)
    expect tab.texts(css(".repairs .score")) == ["124", "24", "21", "20"]

    // Changing rooms has no room for its name, and Pool is behind it.
    expect tab.texts(css(".dot .label")) == ["Parking", "Showers"] and tab.count(css(".dot")) == 4
  })
}
