import test_tabs { open_tab }
import server/scenarios { checkpoint }
import ./account { join_by_form, joined, mailed_code, post_join, signed_in }
import ./main { play }
import ./people { invited }

with scenarios

test "a newcomer sees the club's name, and joins" with test_tabs {
  play(() => {
    office = signed_in("meg").open_tab("/")
    office.click("Settings")
    office.type("Club name", "Riverside Gym")
    office.click("Save")
    tab = open_tab("/", browser: "phone")
    expect tab.is_visible("Riverside Gym")
    join_by_form(tab, "ann")
    expect tab.is_visible("Riverside Gym") and tab.is_visible("Sign out")
  })
}

test "an invitation-only club refuses strangers, even one who already has a code" with test_tabs {
  play(() => {
    since = checkpoint()
    _ = post_join("mal", none)
    code = mailed_code("mal", since)
    office = signed_in("meg").open_tab("/settings")
    office.click("Anyone with the link can join")
    office.click("Save")

    expect not open_tab("/", browser: "phone").is_visible("Create an account")
    expect post_join("mal", code).contains("You need an invitation")
    expect post_join("eve", none).contains("You need an invitation")
    expect invited("bo").0.send(Server.account.me()).name == "bo"
  })
}

test "a member can't change the settings" {
  play(() => {
    ann = joined("ann")
    seen = ann.send(Server.club.about())
    renaming = Server.club.update(Edit.of(seen, Settings { ..seen, name: "Ann's Gym" }))
    expect ann.send(renaming) fails e and e.kind is :forbidden
  })
}
