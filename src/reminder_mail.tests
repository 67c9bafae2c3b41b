// What becomes of a reminder between a manager's asking and the relay's taking it.
import server/scenarios {
  Reply, checkpoint, close, listen_at, set_peer, start, stored_rows, wait, write_bytes,
}
import ./helpers {
  Gym, club_of, id_of, mailed, name_club, reminded, respond, restart_if, restart_server,
  second_round, send_reminder, signed_in, start_round, subjects,
}
import ./main { play }
import ./people
import ./reminders

with scenarios

// A mail is tried at least every ten minutes.
fn bring_relay_back() {
  set_peer("smtp", :ok, optional: true)
  wait(15m)
}

test "a mail goes once the relay is back, even after a restart or a week" {
  play(() => {
    Gym { meg, since, .. } = second_round()
    set_peer("smtp", :down)
    send_reminder(meg, "cy")
    expect mailed(since) == [] and reminded(meg) == ["cy"]
    restart_server()
    wait(each(1m, 168h))
    bring_relay_back()
    expect mailed(since) == ["cy"]
  })
}

test "a mail that's held up doesn't go to someone who has since responded or been disabled" {
  play(() => {
    Gym { meg, ann, since, .. } = second_round()
    set_peer("smtp", :down)
    for name in ["ann", "bo", "cy"] { send_reminder(meg, name) }
    respond(ann, [("Showers", 2, 20)])
    meg.send(Server.people.set_disabled(id_of(meg, "bo"), true))
    bring_relay_back()
    expect mailed(since) == ["cy"]
  })
}

test "a mail that's held up past its round doesn't come on top of the next round's" {
  play(() => {
    Gym { meg, ann, since, .. } = second_round()
    set_peer("smtp", :down)
    for name in ["bo", "cy"] { send_reminder(meg, name) }
    respond(ann, [("Showers", 2, 20)])
    start_round(meg)
    send_reminder(meg, "cy")
    name_club(meg, "Café Gym")
    bring_relay_back()
    expect mailed(since) == ["cy"] and subjects(since) == ["Café Gym: have your say in Round 3"]
  })
}

test "a mail that the relay refuses is tried again" {
  play(() => {
    Gym { meg, since, .. } = second_round()
    set_peer("smtp", :status(each(451, 550)))
    send_reminder(meg, "cy")
    expect mailed(since) == []
    bring_relay_back()
    expect mailed(since) == ["cy"]
  })
}

test "a mail that the relay takes and never confirms isn't repeated, even after a crash" {
  play(() => {
    Gym { meg, since, .. } = second_round()
    set_peer("smtp", each(:drop, :stall))
    send_reminder(meg, "cy")
    expect mailed(since) == ["cy"]
    restart_if(each(false, true))
    wait(1h)
    bring_relay_back()
    expect mailed(since) == ["cy"]
  })
}

test "a relay that hangs up for five seconds loses at most ten of 200 reminders" {
  set_time_limit(3m)
  play(() => {
    names = club_of(200)
    (meg, since) = (signed_in("meg"), checkpoint())
    set_peer("smtp", :drop)
    meg.send(Server.reminders.remind_everyone())
    wait(5s)
    set_peer("smtp", :ok)
    working = checkpoint()
    wait(4m)
    expect working.outgoing_calls("MAIL").size >= 190
    expect mailed(since) == names
  })
}

// Each of these leaves it unknown whether a mail went.
type Doubt = hang_up | silence | crash
type Seconds = Int where 1 <= it <= 59

test "after any doubt the rest wait a minute and then go, so a short fault loses ten at most" (
  doubt: Doubt,
  seconds: Seconds,
  asked_first: Seconds,
  restarts: Bool,
) {
  set_time_limit(5m)
  play(() => {
    names = club_of(24)
    (meg, since) = (signed_in("meg"), checkpoint())
    ids = names.map(name => id_of(meg, name))
    set_peer("smtp", if doubt is :hang_up { :drop } else { :stall })
    for id in ids[..min(asked_first, ids.size)] { meg.send(Server.reminders.remind(id)) }
    wait(Duration.from_ms(1000 * seconds))
    set_peer("smtp", :ok, optional: true)
    lost = since.outgoing_calls("MAIL")
    expect 1 <= lost.size <= 10

    // A silent relay is given ten minutes to answer.
    if doubt is :silence { wait(Duration.from_ms(1000 * (605 - seconds))) }
    restart_if(doubt is :crash or restarts)

    // Nothing gets round the pause, not even a reminder that's asked for during it.
    paused = checkpoint()
    meg.send(Server.reminders.remind_everyone())
    wait(match doubt {
      :hang_up => Duration.from_ms(1000 * (58 - min(seconds, 58)))
      :silence => 50s
      :crash => 58s
    })

    expect paused.outgoing_calls("MAIL").is_empty()
    wait(2m)
    expect mailed(since) == names
  })
}

// The fake relay can't pause or refuse partway through a mail, so these tests play it by hand.
fn use_own_relay() {
  listen_at("relay", 2525)
  start(["SMTP=127.0.0.1:2525"])
}

fn answer(line: Str) -> Reply { write_bytes("relay", "{line}\r\n", 2s) }

// Plays the relay until the server asks to send the mail's text.
fn take_envelope() {
  for (line, command) in [
    ("220 hello", "EHLO"), ("250 ok", "MAIL"), ("250 ok", "RCPT"), ("250 ok", "DATA"),
  ] {
    expect answer(line).contains(command)
  }
}

const last_line = "\r\n.\r\n"

test "a mail isn't finished if its person responds while the relay is slow" {
  play(() => {
    Gym { meg, ann, .. } = second_round()
    use_own_relay()
    send_reminder(meg, "ann")
    take_envelope()
    responds = each(false, true)
    if responds { respond(ann, [("Showers", 2, 20)]) }
    expect answer("354 go on").contains(last_line) == not responds
  })
}

test "a mail that the relay refuses after its last line is tried again" {
  play(() => {
    Gym { meg, since, .. } = second_round()
    use_own_relay()
    send_reminder(meg, "cy")
    take_envelope()
    expect answer("354 go on").contains(last_line)
    _ = answer(each("451 later", "554 no"))
    close("relay")
    start(["SMTP={scenarios.mail_relay_address("smtp")}"])
    wait(15m)
    expect mailed(since) == ["cy"]
  })
}

test "whatever fails, nobody is mailed twice or after responding" {
  set_time_limit(2m)
  play(() => {
    Gym { meg, bo, since, .. } = second_round()
    respond(bo, [("Showers", 2, 20)])
    reminding = ["bo", "cy"].map(name => Server.reminders.remind(id_of(meg, name)))
    simulate(() => {
      for call in reminding { _ = meg.post_call(call) }
      wait(1s)
    })

    for call in reminding { meg.send(call) }
    wait(15m)
    expect reminded(meg) == ["bo", "cy"]

    // Only a fault during the hand-over can lose a mail, and then it's on record.
    expect mailed(since) == ["cy"] or (mailed(since) == [] and stored_rows("mailed").size == 1)
  })
}
