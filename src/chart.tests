// Where the chart's dots are on the page, and which one each name is beside.
import test_tabs { BoundingBox, css }
import server/scenarios
import ../share/scale { Points, Rating }
import ./helpers {
  Mark, add_feature, dot_in, joined, position, respond, signed_in, start_round, surveyed_gym,
}
import ./main { play }

with scenarios, test_tabs

// Ratings run from x = 70 to 438, so each is 92 wide. Points run from 0 at y = 370 to 40 at y = 42,
// so each is 8.2 high.
test "the chart puts each feature at its average rating and its points" {
  play(() => {
    tab = surveyed_gym().1.open_tab("/")
    expect tab.texts(css(".axes .points")) == ["0", "10", "20", "30", "40"]
    expect dot_in(tab, "problem") == ("Showers", "162.0", "222.4")
    expect dot_in(tab, "valued") == ("Hours", "407.3", "107.6")
    expect dot_in(tab, "fine") == ("Parking", "346.0", "296.2")
    expect dot_in(tab, "gripe") == ("Music", "100.7", "361.8")

    // The quarters meet at a rating of 3.5, and at 60 / 4 = 15 points.
    expect position(tab, ".quarter.verdict-fine rect", "x") == "300.0"
    expect position(tab, ".quarter.verdict-fine rect", "y") == "247.0"
  })
}

test "a long name is cut short, and features with the same figures share a dot and its number" {
  play(() => {
    (meg, rooms) = (signed_in("meg"), "Changing rooms and lockers")
    for name in [rooms, "Showers", "Sauna", "Pool"] { _ = add_feature(meg, name) }
    respond(meg, [(rooms, 2, 12), ("Showers", 5, 2), ("Sauna", 3, 3), ("Pool", 3, 3)])
    tab = meg.open_tab("/")
    expect tab.texts(css(".repairs .score")) == ["36", "6", "6", "0"]
    expect tab.texts(css(".repairs .place")) == ["1", "2", "2", "4"]

    // The top of the list is drawn last.
    expect tab.texts(css(".dot text"))
      == ["4", "Showers", "2", "Sauna and 1 more", "1", "Changing rooms and l…"]
  })
}

test "a dot that's hidden behind another doesn't lend it its name" {
  play(() => {
    meg = signed_in("meg")
    for name in ["Showers", "Changing rooms", "Pool", "Parking"] { _ = add_feature(meg, name) }
    for name in ["ann", "bo", "cy"] {
      respond(joined(name), [
        ("Showers", 3, 16), ("Changing rooms", 1, 1), ("Pool", 1, 1), ("Parking", 2, 2),
      ])
    }

    respond(meg, [("Showers", 3, 14), ("Changing rooms", 1, 3), ("Pool", 1, 2), ("Parking", 2, 1)])
    is_closed = each(false, true)
    if is_closed { start_round(meg) }
    tab = meg.open_tab(if is_closed { "/rounds/1" } else { "/" })
    tab.resize(each(1280, 390), 800)
    expect tab.texts(css(".repairs .score")) == ["124", "24", "21", "20"]

    // Changing rooms has no room for its name, and Pool is behind it.
    expect tab.texts(css(".dot .label")) == ["Parking", "Showers"] and tab.count(css(".dot")) == 4
  })
}

fn gap(name: BoundingBox, dot: BoundingBox) -> F64 {
  (x, y) = (dot.x + dot.width / 2.0, dot.y + dot.height / 2.0)
  across = x - x.clamp(name.x, name.x + name.width)
  down = y - y.clamp(name.y, name.y + name.height)
  (across * across + down * down).sqrt()
}

// The layout has to guess how wide a name is, so this measures the real ones.
test "in a browser, a name is nearest to its own dot, however wide its letters are" {
  name = each("Changing rooms", "SHOWERS", "WOMEN'S ROOM", "Warm swim room", "游泳池和更衣室")
  play(() => {
    meg = signed_in("meg")
    for it in [name, "Pool", "Parking"] { _ = add_feature(meg, it) }
    tab = meg.open_tab("/")
    for (rating, points) in [(Rating(2), Points(6)), (2, 7), (3, 6), (3, 5)] {
      marks: List<Mark> = [(name, 1, 6), ("Pool", rating, points), ("Parking", 5, 14 - points)]
      respond(meg, marks)
      tab.reload()
      own: Text = ".dot[aria-label^=\"{name}:\"]"
      if tab.count(css("{own} .label")) == 0 { continue }
      shown = tab.bounding_box(css("{own} .label"))
      to_own = gap(shown, tab.bounding_box(css("{own} circle")))
      expect tab.bounding_boxes(css(".dot:not({own}) circle")).all(it => to_own < gap(shown, it))
    }
  })
}
