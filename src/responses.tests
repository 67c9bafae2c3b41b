// What the server does with a response. response_form.tests has the page.
import calls { ExportCall }
import tasks
import server/scenarios { anonymous, wait }
import ./helpers { Mark, joined, open_gym, respond, saved_marks, saving }
import ./main { play }
import ./results

with scenarios

test "a new response replaces the old one completely, and nobody else's" {
  play(() => {
    (meg, ann) = (open_gym(), joined("ann"))
    respond(ann, [("Showers", 1, 15), ("Parking", 2, 5)])
    respond(meg, [("Showers", 5, 20)])
    respond(ann, [("Music", 4, 20)])
    expect saved_marks(ann) == [("Music", 4, 20)]
    expect saved_marks(meg) == [("Showers", 5, 20)]
  })
}

test "a response that's refused leaves the old one in place" {
  play(() => {
    (_, ann) = (open_gym(), joined("ann"))
    respond(ann, [("Showers", 1, 20)])
    expect respond(ann, [("Parking", 1, 20), ("Music", 1, 1)]) fails e
      and e.message == "Spend exactly 20 points. You've spent 21."
    expect saved_marks(ann) == [("Showers", 1, 20)]
  })
}

test "a direct call can't rate a made-up feature, or come from a visitor" {
  play(() => {
    (_, ann) = (open_gym(), joined("ann"))
    seen = ann.send(Server.responses.mine()).sheet
    for feature_id in [Text("made-up"), seen.lines[0].feature_id] {
      forged = Sheet { lines: [Line { feature_id, name: "Moat", rating: 1, points: 20 }] }
      expect ann.send(Server.responses.save(1, Edit.of(seen, forged))) fails e
        and e.message.starts_with("Moat is no longer on the list.")
    }

    expect anonymous().send(saving(ann, [("Showers", 1, 20)])) fails e and e.kind is :signed_out
    expect saved_marks(ann).is_empty()
  })
}

test "a hand-made request can't use a rating that's off the scale, or negative points" {
  play(() => {
    (_, ann) = (open_gym(), joined("ann"))
    call = saving(ann, [("Showers", 1, 11), ("Parking", 2, 6), ("Music", 3, 3)])
    forged = each(
      call.body.replace(`"rating":1`, `"rating":0`),
      call.body.replace(`"rating":1`, `"rating":6`),
      // These still come to twenty.
      call.body.replace(`"points":11`, `"points":19`).replace(`"points":3`, `"points":-5`),
    )

    expect ann.send(ExportCall { ..call, body: forged }) fails e and e.kind is :invalid
    expect saved_marks(ann).is_empty() and ann.send(call) succeeds
  })
}

test "a save or a withdrawal that arrives late doesn't undo a newer response" {
  play(() => {
    (_, ann) = (open_gym(), joined("ann"))
    respond(ann, [("Showers", 1, 20)])
    late_save = saving(ann, [("Parking", 2, 20)])
    first_saved_at = ann.send(Server.responses.mine()).saved_at else panic("she has responded")
    wait(1m)
    respond(ann, [("Music", 3, 20)])
    expect ann.send(late_save) fails e and e.code == "changed_elsewhere"
    expect ann.send(Server.responses.withdraw(Seen.of(first_saved_at))) fails e
      and e.code == "changed_elsewhere"
    expect saved_marks(ann) == [("Music", 3, 20)]
  })
}

test "members who save at once all count, and one on two devices counts once" {
  play(() => {
    meg = open_gym()
    members = ["ann", "bo", "cy"].map(name => joined(name))
    var saves = members.map(member => saving(member, [("Showers", 1, 20)]))
    saves.push(saving(members[0], [("Parking", 3, 20)]))
    _ = simulate(only: [], () => tasks.map_index(4, i => members[i % 3].post_call(saves[i])))

    results = meg.send(Server.results.all())
    expect results.response_count == 3
    expect results.entries.map(entry => entry.tally.score) is [240, 0, 0, 0] | [160, 40, 0, 0]
  })
}

test "a crash during a save leaves the old response or the new one, whole" {
  play(() => {
    (_, ann) = (open_gym(), joined("ann"))
    first: List<Mark> = [("Showers", 1, 15), ("Music", 2, 5)]
    second: List<Mark> = [("Parking", 3, 9), ("Music", 4, 11)]
    respond(ann, first)
    replacing = saving(ann, second)
    reply = simulate(() => ann.post_call(replacing))
    was_confirmed = reply.end is :status(200)
    expect saved_marks(ann) == second or (not was_confirmed and saved_marks(ann) == first)
  })
}
