// Asking for the same thing again, after an outage has left the first try in doubt.
import test_tabs { BrowserTab, css }
import server/scenarios { checkpoint, wait }
import ./account { joined }
import ./main { play }
import ./reminders { mailed, reminded }
import ./responses { fill_in, saved_marks }
import ./results
import ./rounds { first_round, start_round, totals }

with scenarios, test_tabs

const everyone_reminded = "Everyone has been reminded."
const counted = "Thank you. Your response is counted."

// The press reaches the server, and the connection drops until the page has given up on its reply.
fn press_into_outage(tab: BrowserTab, target: Str) {
  tab.set_network(:lost_reply(1))
  tab.click(target)
  tab.set_network(:offline)
  wait(40s)
  tab.set_network(:ok)
  wait(1m)
}

fn says_not_sent(tab: BrowserTab) -> Bool { tab.has_text(css("body"), "this one wasn't sent") }

test "after a lost reply, reminding everyone works in the next round, and for a newcomer" {
  play(() => {
    (meg, _) = (first_round().meg, joined("di"))
    tab = meg.open_tab("/people")
    tab.click("Remind everyone")
    press_into_outage(tab, "Send reminders")
    is_new_round = each(true, false)
    if is_new_round { start_round(meg) } else { _ = joined("ed") }
    wait(5s)

    since = checkpoint()
    for step in ["Remind everyone", "Send reminders"] { tab.click(step) }
    if says_not_sent(tab) {
      expect not tab.is_visible(everyone_reminded)
      wait(1s)
      for step in ["Remind everyone", "Send reminders"] { tab.click(step) }
    }

    expect tab.is_visible(everyone_reminded)
    expect reminded(meg).size == if is_new_round { 5 } else { 6 }
    expect mailed(since) == if is_new_round { ["ann", "bo", "cy", "di", "meg"] } else { ["ed"] }
  })
}

test "after lost replies and a withdrawal, the same answer is saved again" {
  play(() => {
    (meg, di) = (first_round().meg, joined("di"))
    tab = di.open_tab("/respond")
    fill_in(tab, [("Sauna", 1, 20)])
    tab.set_network(:lost_reply(1000))
    tab.click("Save response")
    wait(45s)
    tab.set_network(:ok)
    wait(30s)
    for step in ["Withdraw", "Withdraw it"] { tab.click(step) }
    wait(5s)
    expect saved_marks(di).is_empty()

    fill_in(tab, [("Sauna", 1, 20)])
    tab.click("Save response")
    expect tab.is_visible(counted) and saved_marks(di) == [("Sauna", 1, 20)]
    expect totals(meg.send(Server.results.all())) == (4, [93, 80, 51, 20])
  })
}
