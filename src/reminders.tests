// Who may be reminded, and who is then mailed. reminder_buttons.tests has the People screen, and
// reminder_mail.tests has the relay's faults.
import tasks
import server/scenarios { anonymous, checkpoint, set_peer, start, stored_rows, wait }
import ./helpers {
  Gym, club_of, id_of, mailed, name_club, reminded, respond, restart_server, retire, second_round,
  send_reminder, signed_in, start_round, subjects, withdraw_response,
}
import ./main { play, play_in }
import ./people
import ./results

with scenarios

test "a reminder mails one person, is remembered, and changes no response or result" {
  play(() => {
    Gym { meg, max, since, .. } = second_round()
    (responses, results) = (stored_rows("responses"), meg.send(Server.results.all()))
    send_reminder(meg, "ann")
    expect subjects(since) == ["Our club: have your say in Round 2"]
    mail = copy since.outgoing_calls("MAIL")[0]
    expect mail.header("to") == "ann@example.com"
    expect mail.body.lines() == [
      "Please respond in Round 2, to tell Our club what to fix first:",
      "",
      "https://app.example/respond",
    ]

    restart_server()
    expect reminded(meg) == ["ann"] and reminded(max) == ["ann"]
    send_reminder(max, "ann")
    expect mailed(since) == ["ann"]
    expect stored_rows("responses") == responses and meg.send(Server.results.all()) == results
  })
}

test "two managers who remind someone at once send one mail, even if she's then enabled again" {
  play(() => {
    Gym { meg, max, since, .. } = second_round()
    (managers, cy_id) = ([meg, max], id_of(meg, "cy"))
    replies = simulate(only: [], () => {
      tasks.map_index(2, i => managers[i].post_call(Server.reminders.remind(cy_id)))
    })

    expect replies.all(it => it.status() == 200) and mailed(since) == ["cy"]
    for is_disabled in [true, false] { meg.send(Server.people.set_disabled(cy_id, is_disabled)) }
    expect reminded(meg) == ["cy"]
    send_reminder(meg, "cy")
    expect mailed(since) == ["cy"]
  })
}

test "a new round sends no mail, and lets a manager remind again, under the club's new name" {
  play(() => {
    Gym { meg, ann, since, .. } = second_round()
    send_reminder(meg, "ann")
    expect mailed(since) == ["ann"]
    respond(ann, [("Showers", 2, 20)])
    name_club(meg, "Riverside Gym")
    start_round(meg)
    expect mailed(since) == ["ann"] and reminded(meg) == []
    send_reminder(meg, "ann")
    expect subjects(since)[1..] == ["Riverside Gym: have your say in Round 3"]
    expect mailed(since) == ["ann", "ann"] and reminded(meg) == ["ann"]
  })
}

test "only a response that counts in the open round spares someone, and they still look reminded" {
  play(() => {
    Gym { meg, bo, cy, since, .. } = second_round()
    for member in [meg, bo, cy] { respond(member, [("Showers", 2, 20)]) }
    withdraw_response(cy)
    for name in ["meg", "max", "ann", "bo", "cy"] { send_reminder(meg, name) }
    expect mailed(since) == ["ann", "cy", "max"]
    expect reminded(meg) == ["ann", "bo", "cy", "max", "meg"]

    withdraw_response(bo)
    send_reminder(meg, "bo")
    expect mailed(since) == ["ann", "cy", "max"]
  })
}

test "only a manager can remind, and only an active account" {
  play(() => {
    Gym { meg, ann, since, .. } = second_round()
    reminding = each(Server.reminders.remind(id_of(meg, "bo")), Server.reminders.remind_everyone())
    expect ann.send(reminding) fails e and e.kind is :forbidden
    expect anonymous().send(reminding) fails e and e.kind is :signed_out
    for id in [id_of(meg, "di"), id_of(meg, "ed"), "no-such-account"] {
      expect meg.send(Server.reminders.remind(id)) fails e
        and e.message == "Only someone with an active account can be reminded."
    }

    expect mailed(since) == [] and stored_rows("reminders").is_empty()
  })
}

test "reminding is refused once the last feature is retired" {
  play(() => {
    Gym { meg, since, .. } = second_round()
    for name in ["Showers", "Parking", "Music"] { retire(meg, name) }
    send_reminder(meg, "bo")
    retire(meg, "Hours")
    for call in [Server.reminders.remind(id_of(meg, "ann")), Server.reminders.remind_everyone()] {
      expect meg.send(call) fails e
        and e.message == "There's no feature to rate, so nobody was reminded."
    }

    expect mailed(since) == ["bo"] and reminded(meg) == ["bo"]
  })
}

test "reminding is refused on a site that can't send mail" {
  play(() => {
    Gym { meg, since, .. } = second_round()
    start([each("SMTP=", "MAIL_FROM=", "SITE_URL=")])
    for call in [Server.reminders.remind(id_of(meg, "ann")), Server.reminders.remind_everyone()] {
      expect meg.send(call) fails e and e.message == "This site can't send email yet."
    }

    expect mailed(since) == [] and reminded(meg) == []
  })
}

test "reminding everyone mails each active person once, whoever else is reminding them" {
  play(() => {
    Gym { meg, max, bo, since, .. } = second_round()
    respond(bo, [("Showers", 2, 20)])
    (responses, results) = (stored_rows("responses"), meg.send(Server.results.all()))
    everyone = Server.reminders.remind_everyone()
    asks = [(meg, everyone), (max, everyone), (max, Server.reminders.remind(id_of(max, "cy")))]
    replies = simulate(only: [], () => tasks.map_index(3, i => asks[i].0.post_call(asks[i].1)))

    expect replies.all(it => it.status() == 200)
    expect mailed(since) == ["ann", "cy", "max", "meg"]
    expect reminded(meg) == ["ann", "bo", "cy", "max", "meg"]
    expect stored_rows("responses") == responses and meg.send(Server.results.all()) == results
  })
}

test "a club of 200 is sent 200 mails, each with one address, even after an outage" {
  set_time_limit(3m)
  play(() => {
    names = club_of(200)
    (meg, since) = (signed_in("meg"), checkpoint())
    has_outage = each(false, true)
    if has_outage { set_peer("smtp", :down) }
    meg.send(Server.reminders.remind_everyone())
    if has_outage {
      wait(1h)
      set_peer("smtp", :ok)
      wait(15m)
    } else {
      wait(10s)
      expect since.outgoing_calls("MAIL").size == 200
    }

    expect mailed(since) == names
    expect since.outgoing_calls("MAIL").map(it => it.header("to")).sorted()
      == names.map(it => Text("{it}@example.com")).sorted()
  })
}

test "a club that was saved before there were reminders can send them" {
  play_in(:before_rounds, () => {
    (meg, since) = (signed_in("meg"), checkpoint())
    start_round(meg)
    respond(signed_in("bo"), [("Showers", 2, 20)])
    expect reminded(meg) == []
    meg.send(Server.reminders.remind_everyone())
    expect mailed(since) == ["ann", "cy", "meg"]
  })
}
