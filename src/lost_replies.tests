// What the page does when a reply is lost or late: its own retries, what it then reports, and
// asking for the same thing again while the first try is in doubt.
import test_tabs { BrowserTab, css }
import server/scenarios { TestClient, becomes_true, checkpoint, wait }
import ./club
import ./features
import ./helpers {
  bring_back, confirm_everyone, feature_named, fill_in, first_round, id_of, joined, mailed,
  name_club, open_gym, post_stage, reminded, remove, rename, retire, saved_marks, start_round,
  totals, withdraw_response,
}
import ./main { play }
import ./people
import ./results

with scenarios, test_tabs

const everyone_reminded = "Everyone has been reminded."
const counted = "Thank you. Your response is counted."

// The press reaches the server, and the connection drops until the page has given up on its reply.
fn press_into_outage(tab: BrowserTab, target: Str) {
  tab.set_network(:lost_reply(1))
  tab.click(target)
  tab.set_network(:offline)
  wait(40s)
  tab.set_network(:ok)
  wait(1m)
}

fn says_not_sent(tab: BrowserTab) -> Bool { tab.has_text(css("body"), "this one wasn't sent") }

test "a response counts once, whatever the network does" {
  play(() => {
    (_, ann) = (open_gym(), joined("ann"))
    tab = ann.open_tab("/respond")
    fill_in(tab, [("Parking", 2, 20)])
    tab.set_network(each(:lost_request(1), :lost_reply(1), :repeat(5s)))
    tab.click("Save response")
    wait(45s)
    expect tab.texts(css(".repairs .score")) == ["60", "0", "0", "0"]
    expect tab.has_text(css("main"), "1 response so far.")
  })
}

test "after a lost reply, reminding everyone works in the next round, and for a newcomer" {
  play(() => {
    (meg, _) = (first_round().meg, joined("di"))
    tab = meg.open_tab("/people")
    tab.click("Remind everyone")
    press_into_outage(tab, "Send reminders")
    is_new_round = each(true, false)
    if is_new_round { start_round(meg) } else { _ = joined("ed") }
    wait(5s)

    since = checkpoint()
    confirm_everyone(tab)
    if says_not_sent(tab) {
      expect not tab.is_visible(everyone_reminded)
      wait(1s)
      confirm_everyone(tab)
    }

    expect tab.is_visible(everyone_reminded)
    expect reminded(meg).size == if is_new_round { 5 } else { 6 }
    expect mailed(since) == if is_new_round { ["ann", "bo", "cy", "di", "meg"] } else { ["ed"] }
  })
}

test "after lost replies and a withdrawal, the same answer is saved again" {
  play(() => {
    (meg, di) = (first_round().meg, joined("di"))
    tab = di.open_tab("/respond")
    fill_in(tab, [("Sauna", 1, 20)])
    tab.set_network(:lost_reply(1000))
    tab.click("Save response")
    wait(45s)
    tab.set_network(:ok)
    wait(30s)
    for step in ["Withdraw", "Withdraw it"] { tab.click(step) }
    wait(5s)
    expect saved_marks(di).is_empty()

    fill_in(tab, [("Sauna", 1, 20)])
    tab.click("Save response")
    expect tab.is_visible(counted) and saved_marks(di) == [("Sauna", 1, 20)]
    expect totals(meg.send(Server.results.all())) == (4, [93, 80, 51, 20])
  })
}

// ## Everything that can be undone, and so asked for twice

table Request     | screen: Str {
  save            | "Respond"
  remind          | "People"
  remind_everyone | "People"
  invite          | "People"
  promote         | "People"
  disable         | "People"
  add             | "Features"
  add_common      | "Features"
  rename          | "Features"
  move            | "Features"
  retire          | "Features"
  bring_back      | "Features"
  post_news       | "Results"
  name_club       | "Settings"
}

// Takes Meg's steps on the page. `before_sending` comes just before the last one.
fn Request.ask(self, tab: BrowserTab, before_sending: fn()) {
  if tab.is_visible("Cancel") { tab.click("Cancel") }
  last = match self {
    :save => {
      fill_in(tab, [("Sauna", 1, 20)])
      "Save response"
    }
    :remind => "Remind cy@example.com"
    :remind_everyone => {
      tab.click("Remind everyone")
      "Send reminders"
    }
    :invite => {
      tab.click("Invite someone")
      tab.type("Their name", "di")
      tab.type("Their email", "di@example.com")
      "Invite"
    }
    :promote | :disable => {
      tab.click("Change cy@example.com")
      if self is :promote { "Make manager" } else { "Disable" }
    }
    :add => {
      tab.type("Name", "Classes")
      "Add feature"
    }
    :add_common => "Add Classes"
    :rename => {
      tab.click("Edit Sauna")
      tab.type("Feature name", "Towels")
      "Save"
    }
    :move => {
      tab.press_in("Move Parking", "space")
      tab.press("up")
      before_sending()
      tab.press("space")
      return
    }
    :retire => {
      tab.click("Retire Music")
      "Retire it"
    }
    :bring_back => "Bring back Music"
    :post_news => {
      tab.click("Post news")
      tab.type("Repair", "Planned")
      "Post"
    }
    :name_club => {
      tab.type("Club name", "Riverside")
      "Save"
    }
  }

  before_sending()
  tab.click(last)
}

fn Request.is_done(self, meg: TestClient) -> Bool {
  everyone = meg.send(Server.people.list())
  names = meg.send(Server.features.list()).map(it => Text(it.wording.name))
  match self {
    :save => saved_marks(meg) == [("Sauna", 1, 20)]
    :remind => reminded(meg) == ["cy"]
    :remind_everyone => reminded(meg) == ["ann", "bo", "cy", "meg"]
    :invite => everyone.any(it => it.is_invited)
    :promote => everyone.count(it => it.role is :manager) == 2
    :disable => everyone.any(it => it.is_disabled)
    :add | :add_common => names.has("Classes")
    :rename => names.has("Towels")
    :move => names[0] == "Parking"
    :retire => feature_named(meg, "Music").is_retired
    :bring_back => not feature_named(meg, "Music").is_retired
    :post_news => feature_named(meg, "Showers").news.stage is :planned
    :name_club => meg.send(Server.club.settings()).name == "Riverside"
  }
}

// As if from another device.
fn Request.undo(self, meg: TestClient) {
  match self {
    :save => withdraw_response(meg)
    :remind | :remind_everyone => start_round(meg)
    :invite => meg.send(Server.people.withdraw(id_of(meg, "di")))
    :promote => meg.send(Server.people.set_role(id_of(meg, "cy"), :member))
    :disable => meg.send(Server.people.set_disabled(id_of(meg, "cy"), false))
    :add | :add_common => remove(meg, "Classes")
    :rename => rename(meg, "Towels", "Sauna")
    :move => meg.send(
      Server.features.move(feature_named(meg, "Parking").id, feature_named(meg, "Music").id)
    )
    :retire => bring_back(meg, "Music")
    :bring_back => retire(meg, "Music")
    :post_news => post_stage(meg, "Showers", :no_plans)
    :name_club => name_club(meg, "Our club")
  }
}

test "whatever is asked for again is done, or the page says that it wasn't and then does it" {
  set_time_limit(5m)
  (request, is_offline) = (Request.all[each(0..Request.all.size)], each(false, true))
  play(() => {
    meg = first_round().meg
    if request is :bring_back { retire(meg, "Music") }
    tab = meg.open_tab("/")
    tab.click(request.screen)
    if request is :post_news { tab.visit("/results/{feature_named(meg, "Showers").id}") }
    request.ask(tab, () => tab.set_network(:lost_reply(1000)))
    if is_offline { tab.set_network(:offline) }
    wait(45s)
    tab.set_network(:ok)
    wait(1m)
    expect request.is_done(meg)
    request.undo(meg)
    wait(10s)
    if request is :save and tab.address() == "/" { tab.click("Respond") }

    for _ in 0..2 {
      if request.is_done(meg) { break }
      request.ask(tab, () => {})
      wait(1s)
      shown = tab.screen()
      expect not shown.contains("saved only once")
      if not request.is_done(meg) {
        expect ["wasn't sent", "wasn't saved", "didn't go through"].any(it => shown.contains(it))
        expect not [counted, everyone_reminded, "The settings are saved."].any(
          it => shown.contains(it)
        )
      }
    }

    expect request.is_done(meg)
  })
}

test "a reply that comes late isn't called a success if it no longer holds" {
  (request, is_withdrawn, reason) = each(
    (Request.remind_everyone, false, "Not everyone has been reminded"),
    (Request.save, false, "saved in Round 1, which has since closed"),
    (Request.save, true, "has since been withdrawn"),
  )

  play(() => {
    meg = first_round().meg
    tab = meg.open_tab("/")
    tab.click(request.screen)
    request.ask(tab, () => tab.set_network(:lost_reply(1)))
    expect request.is_done(meg)
    if is_withdrawn { withdraw_response(meg) } else { start_round(meg) }
    expect becomes_true(20s, () => tab.count(css(".toast")) > 0)
    expect not tab.is_visible(counted) and not tab.is_visible(everyone_reminded)
    expect tab.has_text(css(".toast"), reason)
  })
}
