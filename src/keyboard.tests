// Filling in a response with no mouse.
import test_tabs { BrowserTab, css }
import server/scenarios { TestClient }
import ./account { joined }
import ./main { play }
import ./responses { open_gym, respond }

with scenarios, test_tabs

// The simulated browser doesn't move among radio buttons as a real one does. Asking about the
// layout has the test run in Chromium.
fn open_form(member: TestClient) -> BrowserTab {
  tab = member.open_tab("/respond")
  expect tab.bounding_box(css(".lines")).height > 0.0
  tab
}

test "an arrow key at the end of one feature's ratings leaves the next feature alone" {
  play(() => {
    (_, ann) = (open_gym(), joined("ann"))
    respond(ann, [("Parking", 5, 14), ("Music", 3, 6)])
    tab = open_form(ann)
    tab.press_in("Parking: 5, Great", "right")
    expect tab.is_checked("Music: 3, Okay") and tab.value("Points for Music") == "6"
  })
}
