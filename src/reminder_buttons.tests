// "Remind" and "Remind everyone" on the People screen. Its rows are Ann, Bo, Cy, Di, Ed, Meg and
// Max.
import test_tabs { BrowserTab, css, open_tab }
import server/scenarios { becomes_true, checkpoint, start, wait }
import ./helpers {
  Gym, accept, confirm_everyone, first_round, invite, invited, joined, mailed, mailed_code,
  reminded, respond, restart_server, retire, second_round, sign_in_by_form, signed_in, start_round,
}
import ./main { play }
import ./results

with scenarios, test_tabs

// What each row has under "Reminder", with a dash for nothing.
fn offers(tab: BrowserTab) -> Text {
  tab.texts(css("tbody td:nth-child(5)")).map(it => if it == "" { "-" } else { it }).join(" ")
}

const untouched = "Remind Remind Remind - - Remind Remind"
const only_ann = "Reminded Remind Remind - - Remind Remind"

test "a row reads Reminded for every manager until the next round, even if no mail went" {
  play(() => {
    Gym { meg, max, ann, bo, since, .. } = second_round()
    has_responded = each(false, true)
    respond(if has_responded { ann } else { bo }, [("Showers", 2, 20)])
    tabs = [meg.open_tab("/people"), max.open_tab("/people")]
    expect offers(tabs[0]) == untouched
    tabs[0].click("Remind ann@example.com")
    expect becomes_true(10s, () => tabs.all(tab => offers(tab) == only_ann))
    expect mailed(since).size == if has_responded { 0 } else { 1 }

    restart_server()
    for tab in tabs { tab.reload() }
    expect tabs.all(tab => offers(tab) == only_ann)
    start_round(meg)
    expect becomes_true(10s, () => tabs.all(tab => offers(tab) == untouched))
  })
}

test "the mail's link signs nobody in, and leads to the form, which counts once it's saved" {
  play(() => {
    Gym { meg, since, .. } = second_round()
    meg.open_tab("/people").click("Remind ann@example.com")
    expect mailed(since) == ["ann"]
    link = copy since.outgoing_calls("MAIL")[0].body.lines()[2]
    tab = open_tab(link.strip_prefix("https://app.example") else "", browser: "phone")
    sign_in_by_form(tab, "ann", "a-password")
    expect tab.address() == "/respond"
    expect tab.value("Points for Showers") == "12" and tab.is_checked("Parking: 3, Okay")
    expect meg.send(Server.results.all()).response_count == 0
    tab.click("Save response")
    expect meg.send(Server.results.all()).response_count == 1
  })
}

test "a lost reply and another manager's press make one mail and no error" {
  play(() => {
    Gym { meg, max, since, .. } = second_round()
    tabs = [meg.open_tab("/people"), max.open_tab("/people")]
    tabs[1].set_network(:late_request(2s))
    tabs[1].click("Remind cy@example.com")
    tabs[0].set_network(:lost_reply(1))
    tabs[0].click("Remind cy@example.com")
    tabs[1].set_network(:ok)
    expect mailed(since) == ["cy"]
    expect tabs.all(tab => tab.texts(css("[role=alert]")).all(it => it == ""))

    for choice in ["Disable", "Enable"] {
      tabs[0].click("Change cy@example.com")
      tabs[0].click(choice)
      expect offers(tabs[0]) == "Remind Remind Reminded - - Remind Remind"
    }

    expect mailed(since) == ["cy"]
  })
}

test "reminding everyone asks first, ignores the search, and leaves out who accepts later" {
  play(() => {
    first = checkpoint()
    Gym { meg, since, .. } = second_round()
    tab = meg.open_tab("/people")
    tab.resize(390, 800)
    tab.click("Remind ann@example.com")
    tab.type("Search", "Bo")
    expect becomes_true(5s, () => offers(tab) == "Remind")
    tab.click("Remind everyone")
    expect not tab.overflows_horizontally(css("html, dialog"))
    tab.click("Cancel")
    expect mailed(since) == ["ann"]

    confirm_everyone(tab)
    expect tab.is_visible("Everyone has been reminded.")
    expect mailed(since) == ["ann", "bo", "cy", "max", "meg"]
    tab.type("Search", "")

    // A phone leaves out a cell that's empty, as Di's and Ed's are.
    expect becomes_true(5s, () => offers(tab) == "Reminded Reminded Reminded Reminded Reminded")
    expect tab.count(css("tbody tr")) == 7

    accept(mailed_code("di", first))
    expect becomes_true(10s, () => tab.is_visible("Remind di@example.com"))
    expect not tab.overflows_horizontally(css("html, main"))
    expect tab.bounding_boxes(css("main button")).all(it => it.x + it.width <= 390.0)
  })
}

test "reminding everyone covers the table's other pages" {
  play(() => {
    _ = second_round()
    for i in 0..20 { _ = invited("member{i}") }
    meg = signed_in("meg")
    (tab, since) = (meg.open_tab("/people"), checkpoint())
    expect tab.count(css("tbody tr")) == 25
    confirm_everyone(tab)
    expect mailed(since).size == 25 and reminded(meg).size == 25
  })
}

test "a refusal gives its reason, and leaves every row as it was" {
  play(() => {
    Gym { meg, since, .. } = second_round()
    can_mail = each(true, false)
    if can_mail {
      for name in ["Showers", "Parking", "Music", "Hours"] { retire(meg, name) }
    } else {
      start(["SMTP="])
    }

    tab = meg.open_tab("/people")
    if each(true, false) { tab.click("Remind ann@example.com") } else { confirm_everyone(tab) }
    reason = if can_mail { "There's no feature to rate" } else { "This site can't send email yet." }
    expect tab.texts(css("[role=alert]")).any(it => it.contains(reason))
    expect offers(tab) == untouched and not tab.is_visible("Everyone has been reminded.")
    expect mailed(since) == []
  })
}

// ## Who counts as everyone, in a club of Ann, Bo, Cy, one more, and Meg

test "someone who joins before a lost reply is asked for again keeps it from being a success" {
  play(() => {
    tab = first_round().meg.open_tab("/people")
    tab.set_network(:lost_reply(1))
    confirm_everyone(tab)
    _ = joined("ed")
    expect becomes_true(20s, () => tab.count(css(".toast")) > 0)
    expect tab.has_text(css(".toast"), "Not everyone has been reminded")
    expect not tab.is_visible("Everyone has been reminded.")
    expect offers(tab) == "Reminded Reminded Reminded Remind Reminded"
  })
}

test "an invitee isn't one of everyone, whether or not she's disabled" {
  play(() => {
    meg = first_round().meg
    _ = invite(meg, "di", :member)
    tab = meg.open_tab("/people")
    for (choice, status) in [("Disable", "Disabled"), ("Enable", "Invited")] {
      tab.click("Change di@example.com")
      tab.click(choice)
      expect tab.texts(css("td .status")) == ["Active", "Active", "Active", status, "Active"]
      expect tab.count(css("td .status.success")) == 4
      confirm_everyone(tab)
      expect tab.is_visible("Everyone has been reminded.")
      expect offers(tab) == "Reminded Reminded Reminded - Reminded"
      wait(1m)
    }
  })
}
