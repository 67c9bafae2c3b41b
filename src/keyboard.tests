// Filling in a response with no mouse.
import test_tabs { BrowserTab, css }
import server/scenarios { TestClient }
import ./helpers { add_feature, joined, open_gym, respond }
import ./main { play }

with scenarios, test_tabs

// The simulated browser doesn't move among radio buttons as a real one does. Asking about the
// layout has the test run in Chromium.
fn open_form(member: TestClient) -> BrowserTab {
  tab = member.open_tab("/respond")
  expect tab.bounding_box(css(".lines")).height > 0.0
  tab
}

test "an arrow key at the end of one feature's ratings leaves the next feature alone" {
  play(() => {
    (_, ann) = (open_gym(), joined("ann"))
    respond(ann, [("Parking", 5, 14), ("Music", 3, 6)])
    tab = open_form(ann)
    tab.press_in("Parking: 5, Great", "right")
    expect tab.is_checked("Music: 3, Okay") and tab.value("Points for Music") == "6"
  })
}

const names: List<Text> = ["Showers", "Parking", "Music", "Hours"]
const choices: List<Text> = ["Don't use", "1 Awful", "2 Poor", "3 Okay", "4 Good", "5 Great"]

test "each arrow key goes round one feature's choices, and changes no other feature" {
  set_time_limit(5m)
  play(() => {
    (_, ann) = (open_gym(), joined("ann"))
    respond(ann, [("Showers", 1, 2), ("Parking", 2, 4), ("Music", 4, 6), ("Hours", 5, 8)])
    var chosen = [1, 2, 4, 5], points = [2, 4, 6, 8]
    tab = open_form(ann)
    for row in 0..names.size {
      tab.focus(css(".line:nth-of-type({row + 1}) :checked"))
      for (key, step) in [("right", 1), ("left", -1), ("down", 1), ("up", -1)] {
        for _ in choices {
          tab.press(key)
          chosen[row] = (chosen[row] + step).floor_mod(choices.size)
          if chosen[row] == 0 { points[row] = 0 }
          expect tab.texts(css(".ratings label:has(:checked)")) == chosen.map(it => choices[it])
          expect names.map(it => tab.value("Points for {it}")) == points.map(it => Text("{it}"))
        }
      }
    }
  })
}

// Returns the manager of a gym whose form is taller than the window.
fn large_gym() -> TestClient {
  meg = open_gym()
  for court in 1..=8 { _ = add_feature(meg, "Court {court}") }
  meg
}

test "Tab doesn't leave the focus behind the Save bar" {
  play(() => {
    tab = open_form(large_gym())
    tab.press_in("Points for Court 3", "tab")
    expect tab.is_focused("Court 4: don't use")
    expect not tab.bounding_box(css(":focus")).overlaps(tab.bounding_box(css(".save-bar")))
  })
}

test "nothing covers a control that Tab reaches, in either direction and at any width" {
  set_time_limit(5m)
  (width, is_refused) = (each(1280, 390), each(false, true))
  play(() => {
    tab = open_form(large_gym())
    tab.resize(width, 800)
    if is_refused {
      tab.type("Points for Music", "20")
      tab.click("Save response")
      expect tab.is_visible(css(".form-error"))
    }

    tab.focus("Showers: don't use")
    for (key, last) in [("tab", "Points for Court 8"), ("shift+tab", "Showers: don't use")] {
      while not tab.is_focused(last) {
        tab.press(key)
        focused = tab.bounding_box(css(":focus"))
        expect not tab.bounding_boxes(css(".save-bar, .form-error, .shell > header, nav"))
          .any(it => it.overlaps(focused))
      }
    }
  })
}
