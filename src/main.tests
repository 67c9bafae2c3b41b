// What happens between people: old screens, races, lost replies and crashes. Each scene runs the
// real main on a simulated network, disk and clock.
import calls { Seen }
import tasks
import test_tabs { css }
import server/scenarios { wait }
import ./features
import ./helpers {
  Mark, feature_named, fill_in, first_round, invited, joined, open_gym, remove, rename, respond,
  restart_server, retire, saved_marks, saving, starting, surveyed_gym, totals,
}

// Starts the server, on a disk that has `files`, and runs a scene.
fn play_on(files: [(Str, [u8])], scene: fn()) {
  settings: [Str] = [
    "ADMIN_EMAIL=meg@example.com",
    "ADMIN_PASSWORD=a-password",
    "SMTP={scenarios.mail_relay_address("smtp")}",
    "MAIL_FROM=app@example.com",
    "SITE_URL=https://app.example",
  ]

  scenarios.run(main, settings: settings, files: files, scene)
}

pub fn play(scene: fn()) { play_on([], scene) }

// Earlier releases saved these, in scenes.
const old_clubs = embed "old_clubs/"

pub type OldClub = both_active | bo_disabled | before_rounds

pub fn play_in(club: OldClub, scene: fn()) {
  files = old_clubs.filter_map(((path, bytes)) => {
    some((Text("data{try path.strip_prefix(club.name)}"), bytes))
  })

  play_on(files.map(((path, bytes)) => (path[..], bytes[..])), () => {
    // Each scene sends the same idempotency keys, and the store remembers those for a day.
    wait(48h)
    scene()
  })
}

test "a response counts once, whatever the network does" with scenarios, test_tabs {
  play(() => {
    (_, ann) = (open_gym(), joined("ann"))
    tab = ann.open_tab("/respond")
    fill_in(tab, [("Parking", 2, 20)])
    tab.set_network(each(:lost_request(1), :lost_reply(1), :repeat(5s)))
    tab.click("Save response")
    wait(45s)
    expect tab.texts(css(".repairs .score")) == ["60", "0", "0", "0"]
    expect tab.has_text(css("main"), "1 response so far.")
  })
}

test "a member is told if a feature goes while they're rating it, and can still finish"
    with scenarios, test_tabs {
  play(() => {
    (meg, ann) = (open_gym(), joined("ann"))
    tab = ann.open_tab("/respond")
    fill_in(tab, [("Showers", 2, 12), ("Music", 1, 8)])
    if each(true, false) { retire(meg, "Music") } else { remove(meg, "Music") }
    wait(3s)  // A page ignores keys for a moment after the field that was being typed in has gone.
    expect tab.has_text(css("body"), "Music was taken off the list.")
    expect tab.is_visible("8 points left to spend")

    // The first press after someone else's change only asks her to look the form over.
    tab.type("Points for Showers", "20")
    tab.click("Save response")
    expect tab.has_text(css("main"), "That wasn't saved") and saved_marks(ann).is_empty()
    tab.click("Save response")
    expect saved_marks(ann) == [("Showers", 2, 20)]
  })
}

test "a rating isn't saved unseen under a feature's new name" with scenarios, test_tabs {
  play(() => {
    (meg, ann) = (open_gym(), joined("ann"))
    tab = ann.open_tab("/respond")
    fill_in(tab, [("Music", 1, 20)])
    tab.set_network(:late_request(2s))
    tab.click("Save response")
    rename(meg, "Music", "Towels")
    wait(20s)
    expect saved_marks(ann).is_empty()
    expect tab.is_visible("Towels") and tab.has_text(css("main"), "changed")
  })
}

test "members who save at once all count, and one on two devices counts once" with scenarios {
  play(() => {
    meg = open_gym()
    members = ["ann", "bo", "cy"].map(name => joined(name))
    var saves = members.map(member => saving(member, [("Showers", 1, 20)]))
    saves.push(saving(members[0], [("Parking", 3, 20)]))
    _ = simulate(only: [], () => tasks.map_index(4, i => members[i % 3].post_call(saves[i])))

    results = meg.send(Server.results.all())
    expect results.response_count == 3
    expect results.entries.map(entry => entry.tally.score) is [240, 0, 0, 0] | [160, 40, 0, 0]
  })
}

test "if a rating races with its feature's deletion, exactly one of them works" with scenarios {
  play(() => {
    (meg, ann) = (open_gym(), joined("ann"))
    rating = saving(ann, [("Music", 1, 20)])
    deleting = Server.features.delete(Seen.of(feature_named(meg, "Music")))
    simulate(only: [], () => {
      replies = tasks.map_index(2, i => if i == 0 {
        ann.post_call(rating)
      } else {
        meg.post_call(deleting)
      })

      expect replies.count(reply => reply.status() == 200) == 1
      expect replies.all(reply => reply.status() < 500)
    })
  })
}

test "a save that races with a new round is in the closed one's totals, or is stopped"
    with scenarios {
  play(() => {
    (meg, di) = (first_round().meg, joined("di"))
    (rating, closing) = (saving(di, [("Sauna", 4, 20)]), starting(meg))
    replies = simulate(only: [], () => tasks.map_index(3, i => {
      if i == 0 { di.post_call(rating) } else { meg.post_call(closing) }
    }))

    expect replies[1..].count(reply => reply.status() == 200) == 1
    closed = totals(meg.send(Server.rounds.one(1)).results)
    if replies[0].status() == 200 {
      expect closed == (4, [93, 51, 20, 20])
    } else {
      expect replies[0].contains("new_round") and saved_marks(di).is_empty()
      expect closed == (3, [93, 51, 20, 0])
    }

    open = meg.send(Server.results.all())
    expect open.round == 2 and open.response_count == 0
  })
}

test "a crash as a round starts leaves the old one open or closed, and whole" with scenarios {
  play(() => {
    meg = first_round().meg
    (before, closing) = (meg.send(Server.results.all()), starting(meg))
    reply = simulate(() => meg.post_call(closing))
    open = meg.send(Server.results.all())
    if reply.end is :status(200) or open != before {
      expect open.round == 2 and open.response_count == 0
      expect meg.send(Server.rounds.one(1)).results == before
    }
  })
}

test "a crash during a save leaves the old response or the new one, whole" with scenarios {
  play(() => {
    (_, ann) = (open_gym(), joined("ann"))
    first: List<Mark> = [("Showers", 1, 15), ("Music", 2, 5)]
    second: List<Mark> = [("Parking", 3, 9), ("Music", 4, 11)]
    respond(ann, first)
    replacing = saving(ann, second)
    reply = simulate(() => ann.post_call(replacing))
    was_confirmed = reply.end is :status(200)
    expect saved_marks(ann) == second or (not was_confirmed and saved_marks(ann) == first)
  })
}

test "neither disabling a critic nor a restart changes the results" with scenarios {
  play(() => {
    ((meg, _), (di, di_id)) = (surveyed_gym(), invited("di"))
    respond(di, [("Music", 1, 20)])
    before = meg.send(Server.results.all())
    meg.send(Server.people.set_disabled(di_id, true))
    expect meg.send(Server.people.withdraw(di_id)) fails _
    restart_server()
    expect meg.send(Server.results.all()) == before and before.entries[0].tally.score == 84
  })
}
