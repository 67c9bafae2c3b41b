import tasks
import test_tabs { open_tab }
import server/scenarios { anonymous, checkpoint }
import ./account
import ./helpers { invited, join_by_form, joined, mailed_code, post_join, signed_in }
import ./main { play }
import ./people

with scenarios

test "a newcomer sees the club's name, and joins" with test_tabs {
  play(() => {
    office = signed_in("meg").open_tab("/")
    office.click("Settings")
    office.type("Club name", "Riverside Gym")
    office.click("Save")
    tab = open_tab("/", browser: "phone")
    expect tab.is_visible("Riverside Gym")
    join_by_form(tab, "ann")
    expect tab.is_visible("Riverside Gym") and tab.is_visible("Sign out")
  })
}

test "a new club is called Our club, and is open" {
  play(() => {
    expect anonymous().send(Server.club.about())
      == Settings { name: "Our club", anyone_may_join: true }
  })
}

test "an invitation-only club refuses strangers, even one who already has a code" with test_tabs {
  play(() => {
    since = checkpoint()
    _ = post_join("mal", none)
    code = mailed_code("mal", since)
    office = signed_in("meg").open_tab("/settings")
    office.click("Anyone with the link can join")
    office.click("Save")

    expect not open_tab("/", browser: "phone").is_visible("Create an account")
    expect post_join("mal", code).contains("You need an invitation")
    expect post_join("eve", none).contains("You need an invitation")
    expect anonymous()
        .send(Server.account.join("mal", "mal@example.com", "a-password", code)) fails e
      and e.kind is :forbidden
      and e.message == "You need an invitation to join. Ask the manager for one."
    expect invited("bo").0.send(Server.account.me()).name == "bo"
  })
}

test "a member can't change the settings" {
  play(() => {
    ann = joined("ann")
    seen = ann.send(Server.club.about())
    renaming = Server.club.update(Edit.of(seen, Settings { ..seen, name: "Ann's Gym" }))
    expect ann.send(renaming) fails e and e.kind is :forbidden
  })
}

test "once the manager has closed the club, someone who was still joining is refused" {
  play(() => {
    (meg, since) = (signed_in("meg"), checkpoint())
    _ = post_join("mal", none)
    code = mailed_code("mal", since)
    seen = meg.send(Server.club.settings())
    closing = Server.club.update(Edit.of(seen, Settings { ..seen, anyone_may_join: false }))
    headcounts = simulate(only: [], () => tasks.map_index(2, i => {
      if i == 0 {
        _ = meg.send(closing)
      } else {
        reply = post_join("mal", code)
        expect reply.status() == 200 or reply.contains("You need an invitation")
      }

      meg.send(Server.people.list()).size
    }))

    expect meg.send(Server.people.list()).size == headcounts[0]
  })
}
