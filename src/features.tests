import test_tabs { css }
import server/scenarios { TestClient, anonymous }
import ./account { joined, signed_in }
import ./main { play }

with scenarios

pub fn add_feature(manager: TestClient, name: FeatureName) -> Text {
  manager.send(Server.features.add(Wording { name }))
}

test "a manager lists features, but not the same one twice" with test_tabs {
  play(() => {
    tab = signed_in("meg").open_tab("/features")
    for name in ["Showers", " Parking ", "SHOWERS"] {
      tab.type("Name", name)
      tab.click("Add feature")
    }

    expect tab.is_visible("There's already a feature called “Showers”.")
    expect tab.texts(css(".feature-name")) == ["Showers", "Parking"]
  })
}

test "a member can't add a feature, and a visitor can't see them" {
  play(() => {
    expect add_feature(joined("ann"), "Sauna") fails e and e.kind is :forbidden
    expect anonymous().send(Server.features.list()) fails e and e.kind is :signed_out
  })
}
