// The screens on a phone.
import test_tabs { BrowserTab, css }
import server/scenarios { TestClient }
import ./account { signed_in }
import ./features { add_feature }
import ./main { play }

with scenarios, test_tabs

const phone_width = 390

fn open_on_phone(member: TestClient, address: Str) -> BrowserTab {
  tab = member.open_tab(address)
  tab.resize(phone_width, 800)
  tab
}

test "a feature's own page shows the whole of a long name" {
  play(() => {
    (meg, name) = (signed_in("meg"), "Schwimmbadumkleidekabinenschliessfaecher")
    tab = open_on_phone(meg, "/results/{add_feature(meg, name)}")
    expect tab.texts(css("h1")) == [name]
    expect not tab.overflows_horizontally(css("html, main, h1"))
  })
}
