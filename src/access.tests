import server/access_test { Customer }
import server/scenarios { TestClient, anonymous, wait }
import server/two_worlds
import ./helpers {
  Mark, feature_named, id_of, invited, joined, open_gym, reminded, remove, rename, respond, retire,
  saving, send_reminder, signed_in, start_round,
}
import ./main { play }
import ./people
import ./reminders
import ./rounds

// This fails if a member can see or change what's another's, or use what's only for managers. It
// finds each export by itself.
test "each route keeps users apart" with scenarios {
  set_time_limit(5m)
  access_test.run(play_in_gym, set_up_users, [
    :shared("/_calls/account/join"),
    :shared("/_calls/club/about"),
    :shared("/_calls/reset/*"),
    :shared("/_calls/features/list"),
    :shared("/_calls/results/*"),
    :shared("/_calls/rounds/* except /_calls/rounds/start_next"),
  ])
}

// The test above lets a `:shared` route send anything. This one plays a scene twice, changing only
// a secret, and fails if any route then sends an outsider something different.
test "only a manager can tell what a member's email address is" with scenarios {
  set_time_limit(5m)
  two_worlds.run(play, worlds => {
    (meg, (bo, _)) = (open_gym(), invited("bo"))
    _ = worlds.secretly_either(
      owner: meg,
      outsiders: [bo, anonymous()],
      () => meg.post_call(Server.people.invite("Ann", "ann@example.com", :member)),
      () => meg.post_call(Server.people.invite("Ann", "amy@example.com", :member)),
    )

    respond(bo, [("Showers", 1, 20)])
  })
}

test "neither a manager nor another member can tell whose a response is" with scenarios {
  set_time_limit(5m)
  two_worlds.run(play, worlds => {
    (meg, ann, bo, cy) = (open_gym(), joined("ann"), joined("bo"), invited("cy").0)
    complaint = saving(ann, [("Showers", 1, 20)])
    _ = worlds.secretly_either(
      owner: ann,
      outsiders: [meg, cy, anonymous()],
      () => ann.post_call(complaint),
      () => bo.post_call(complaint),
    )

    draw_refusals(meg, "Showers")
    for outsider in [meg, cy] { respond(outsider, [("Showers", 1, 20)]) }
  })
}

// Each feature has the same totals in both worlds. The two responses are swapped whole, or else
// just what they say of the music is.
test "nobody else can tell who said what, or which ratings go together" with scenarios {
  set_time_limit(5m)
  (harsh, kind): (Mark, Mark) = (("Showers", 1, 20), ("Showers", 4, 20))
  (too_loud, just_right): (Mark, Mark) = (("Music", 2, 0), ("Music", 5, 0))
  (anns, bos) = each((kind, harsh), (harsh, kind))
  two_worlds.run(play, worlds => {
    (meg, ann, bo, cy) = (open_gym(), joined("ann"), joined("bo"), invited("cy").0)
    _ = worlds.secretly_either(
      owner: ann,
      outsiders: [meg, cy, anonymous()],
      () => {
        respond(bo, [kind, just_right])
        ann.post_call(saving(ann, [harsh, too_loud]))
      },
      () => {
        respond(bo, [bos, too_loud])
        ann.post_call(saving(ann, [anns, just_right]))
      },
    )

    retire(meg, "Music")
    remove(meg, "Hours")
    for name in ["Showers", "Music"] { draw_refusals(meg, name) }
    for outsider in [meg, cy] { respond(outsider, [("Showers", 1, 20)]) }
  })
}

// Ann responds in Round 1. Then either she responds again, or Bo does for the first time.
test "nobody else can tell who responded in a round, or whether they had before" with scenarios {
  set_time_limit(5m)
  two_worlds.run(play, worlds => {
    (meg, ann, bo, cy) = (open_gym(), joined("ann"), joined("bo"), invited("cy").0)
    respond(ann, [("Music", 2, 20)])
    start_round(meg)
    (anns, bos) = (saving(ann, [("Showers", 1, 20)]), saving(bo, [("Showers", 1, 20)]))
    _ = worlds.secretly_either(
      owner: ann,
      outsiders: [meg, cy, anonymous()],
      () => ann.post_call(anns),
      () => bo.post_call(bos),
    )

    start_round(meg)
    remove(meg, "Hours")
    for name in ["Showers", "Music"] {
      draw_refusals(meg, name)
      for round in [1, 2] {
        _ = cy.send(Server.rounds.one(round))
        _ = cy.send(Server.rounds.feature(round, feature_named(cy, name).id))
      }
    }

    for outsider in [meg, cy] { respond(outsider, [("Showers", 1, 20)]) }
  })
}

// Either Ann or Bo has responded, so only the other is mailed.
test "reminding doesn't tell a manager who has responded" with scenarios {
  set_time_limit(5m)
  two_worlds.run(play, worlds => {
    (meg, ann, bo, cy) = (open_gym(), joined("ann"), joined("bo"), invited("cy").0)
    complaint = saving(ann, [("Showers", 1, 20)])
    _ = worlds.secretly_either(
      owner: ann,
      outsiders: [meg, cy, anonymous()],
      () => ann.post_call(complaint),
      () => bo.post_call(complaint),
    )

    for _ in 0..2 {
      send_reminder(meg, "ann")
      wait(1m)
      expect reminded(meg).has("ann")
      meg.send(Server.reminders.remind_everyone())
    }

    // two_worlds doesn't find this call's argument by itself.
    meg.send(Server.people.invite("di", "di@example.com", :member))
    meg.send(Server.people.withdraw(id_of(meg, "di")))
  })
}

// These refusals depend on the ratings, and two_worlds doesn't come on them by itself.
fn draw_refusals(manager: TestClient, rated: Str) {
  expect rename(manager, rated, "Towels") fails e and e.message.contains("can't be renamed")
  expect remove(manager, rated) fails e and e.message.contains("can't be deleted")
}

fn play_in_gym(scene: fn()) {
  play(() => {
    _ = open_gym()
    scene()
  })
}

// This is called for each of two users, on one server. If the test can't make an export work, it
// prints a line to add here, and a release waits for that.
fn set_up_users(name: Str) -> Customer {
  (user, signed_out, meg) = (joined(name), joined("old-{name}"), signed_in("meg"))
  expect signed_out.post("/_calls/sign_out", "").status() == 204
  (leaver, leaver_id) = invited("left-{name}", :manager)
  respond(user, [("Showers", if name == access_test.names[0] { 1 } else { 4 }, 20)])
  Customer {
    people: [user],
    staff: [copy meg],
    staff_only: [
      "/_calls/people/*",
      "/_calls/club/* except /_calls/club/about",
      "/_calls/features/* except /_calls/features/list",
      "/_calls/reminders/*",
      "/_calls/rounds/start_next",
    ],
    refused: [(signed_out, "/_calls/account/me")],
    leavers: [(leaver, meg.new_call(Server.people.set_disabled(leaver_id, true)))],
  }
}
