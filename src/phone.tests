// The screens on a phone.
import calls { Edit }
import test_tabs { BrowserTab, css }
import server/scenarios { TestClient, anonymous, becomes_true, wait }
import ./features { News, Wording }
import ./helpers {
  add_feature, feature_named, joined, name_club, respond, retire, signed_in, start_round,
}
import ./main { play }
import ./people

with scenarios, test_tabs

const phone_width = 390

fn open_on_phone(member: TestClient, address: Str) -> BrowserTab {
  tab = member.open_tab(address)
  tab.resize(phone_width, 800)
  tab
}

test "a feature's own page shows the whole of a long name" {
  play(() => {
    (meg, name) = (signed_in("meg"), "Schwimmbadumkleidekabinenschliessfaecher")
    tab = open_on_phone(meg, "/results/{add_feature(meg, name)}")
    expect tab.texts(css("h1")) == [name]
    expect not tab.overflows_horizontally(css("html, main, h1"))
  })
}

test "no screen is too wide, with every text as long as it may be and in one word" {
  set_time_limit(3m)
  (name, unrated) = ("W".repeat(40), "M".repeat(40))
  play(() => {
    meg = signed_in("meg")
    name_club(meg, name)
    meg.send(Server.people.invite("W".repeat(100), "{"w".repeat(64)}@example.com", :member))
    id = meg.send(Server.features.add(Wording { name, description: "W".repeat(140) }))
    for other in [unrated, "Music"] { _ = add_feature(meg, other) }
    respond(meg, [(name, 1, 20)])
    wait(1m)
    news = News { stage: :fixed, note: "W".repeat(500) }
    _ = meg.send(Server.features.post_news(id, Edit.of(feature_named(meg, name).news, news)))

    tab = open_on_phone(meg, "/")
    var too_wide = List<Text>()
    for address in [
      Text("/"),
      "/results/{id}",
      "/respond",
      "/people",
      "/settings",
      "/account",
      "/features",
    ] {
      tab.visit(address)
      if is_too_wide(tab) { too_wide.push(address) }
    }

    for (address, button) in [
      (Text("/features"), Text("Edit {name}")),
      ("/features", "Retire {name}"),
      ("/features", "Delete {unrated}"),
      ("/results/{id}", "Post news"),
    ] {
      tab.visit(address)
      tab.click(button)
      if is_too_wide(tab) { too_wide.push(button) }
      tab.click("Cancel")
    }

    tab.visit("/respond")
    tab.type("Points for {name}", "19")
    retire(meg, name)
    expect becomes_true(10s, () => tab.has_text(css("body"), "was taken off the list"))
    if is_too_wide(tab) { too_wide.push("the warnings of a retired feature") }
    if is_too_wide(open_on_phone(meg, "/")) { too_wide.push("the retired list") }
    if is_too_wide(open_on_phone(anonymous(), "/")) { too_wide.push("the welcome") }
    expect too_wide == []
    expect tab.bounding_box(css(".brand")).height <= tab.bounding_box(css(".shell > header")).height
  })
}

test "the rounds and a feature's history fit, with every text as long as it may be" {
  set_time_limit(3m)
  (name, retired) = ("W".repeat(40), "M".repeat(40))
  play(() => {
    meg = signed_in("meg")
    id = meg.send(Server.features.add(Wording { name, description: "W".repeat(140) }))
    retired_id = add_feature(meg, retired)
    news = News { stage: :fixed, note: "W".repeat(500) }
    _ = meg.send(Server.features.post_news(id, Edit.of(feature_named(meg, name).news, news)))
    respond(meg, [(name, 1, 12), (retired, 2, 8)])
    retire(meg, retired)
    start_round(meg)
    respond(joined("ann"), [(name, 1, 20)])

    tab = open_on_phone(meg, "/")
    var too_wide = List<Text>()
    for address in [
      Text("/"),
      "/respond",
      "/results/{id}",
      "/results/{retired_id}",
      "/rounds/1",
      "/rounds/1/{id}",
      "/rounds",
    ] {
      tab.visit(address)

      // A table that scrolls in its own box would still hide a column.
      is_cut_off =
        tab.bounding_boxes(css("nav a, td")).any(it => it.x + it.width > F64(phone_width))
      if is_too_wide(tab) or is_cut_off { too_wide.push(address) }
    }

    tab.click("Start a new round")
    expect too_wide == [] and not is_too_wide(tab)
  })
}

test "a manager's links leave room for the club's name, on a small phone or a tablet" {
  play(() => {
    tab = signed_in("meg").open_tab("/")
    one_line = tab.bounding_box(css(".brand span")).height
    for width in [360, 768, 960] {
      tab.resize(width, 800)
      expect tab.bounding_box(css(".brand span")).height < 1.5 * one_line
      expect not tab.overflows_horizontally(css("html, nav"))
    }
  })
}

fn is_too_wide(tab: BrowserTab) -> Bool {
  tab.overflows_horizontally(css("html, main, dialog, h1, h2, p, li, .pitch"))
}
