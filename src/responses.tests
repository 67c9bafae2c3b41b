import calls { ExportCall }
import test_tabs { css }
import server/scenarios { anonymous, wait }
import ../share/scale { Points }
import ./helpers { Mark, fill_in, joined, open_gym, respond, retire, saved_marks, saving }
import ./main { play }

with scenarios

test "a new response replaces the old one completely, and nobody else's" {
  play(() => {
    (meg, ann) = (open_gym(), joined("ann"))
    respond(ann, [("Showers", 1, 15), ("Parking", 2, 5)])
    respond(meg, [("Showers", 5, 20)])
    respond(ann, [("Music", 4, 20)])
    expect saved_marks(ann) == [("Music", 4, 20)]
    expect saved_marks(meg) == [("Showers", 5, 20)]
  })
}

test "a response that's refused leaves the old one in place" {
  play(() => {
    (_, ann) = (open_gym(), joined("ann"))
    respond(ann, [("Showers", 1, 20)])
    expect respond(ann, [("Parking", 1, 20), ("Music", 1, 1)]) fails e
      and e.message == "Spend exactly 20 points. You've spent 21."
    expect saved_marks(ann) == [("Showers", 1, 20)]
  })
}

test "a direct call can't rate a made-up feature, or come from a visitor" {
  play(() => {
    (_, ann) = (open_gym(), joined("ann"))
    seen = ann.send(Server.responses.mine()).sheet
    for feature_id in [Text("made-up"), seen.lines[0].feature_id] {
      forged = Sheet { lines: [Line { feature_id, name: "Moat", rating: 1, points: 20 }] }
      expect ann.send(Server.responses.save(1, Edit.of(seen, forged))) fails e
        and e.message.starts_with("Moat is no longer on the list.")
    }

    expect anonymous().send(saving(ann, [("Showers", 1, 20)])) fails e and e.kind is :signed_out
    expect saved_marks(ann).is_empty()
  })
}

test "a hand-made request can't use a rating that's off the scale, or negative points" {
  play(() => {
    (_, ann) = (open_gym(), joined("ann"))
    call = saving(ann, [("Showers", 1, 11), ("Parking", 2, 6), ("Music", 3, 3)])
    forged = each(
      call.body.replace(`"rating":1`, `"rating":0`),
      call.body.replace(`"rating":1`, `"rating":6`),
      // These still come to twenty.
      call.body.replace(`"points":11`, `"points":19`).replace(`"points":3`, `"points":-5`),
    )

    expect ann.send(ExportCall { ..call, body: forged }) fails e and e.kind is :invalid
    expect saved_marks(ann).is_empty() and ann.send(call) succeeds
  })
}

test "a save or a withdrawal that arrives late doesn't undo a newer response" {
  play(() => {
    (_, ann) = (open_gym(), joined("ann"))
    respond(ann, [("Showers", 1, 20)])
    late_save = saving(ann, [("Parking", 2, 20)])
    first_saved_at = ann.send(Server.responses.mine()).saved_at else panic("she has responded")
    wait(1m)
    respond(ann, [("Music", 3, 20)])
    expect ann.send(late_save) fails e and e.code == "changed_elsewhere"
    expect ann.send(Server.responses.withdraw(Seen.of(first_saved_at))) fails e
      and e.code == "changed_elsewhere"
    expect saved_marks(ann) == [("Music", 3, 20)]
  })
}

// ## Through the page

test "the form counts the points, and saves only when they come to twenty" with test_tabs {
  play(() => {
    (_, ann) = (open_gym(), joined("ann"))
    tab = ann.open_tab("/respond")
    expect tab.is_visible("20 points left to spend") and tab.is_disabled("Give a point to Showers")
    tab.type("Points for Showers", "25")
    expect tab.is_visible("5 points too many")
    tab.type("Points for Parking", "")  // A field that's left blank goes back to 0.
    fill_in(tab, [("Showers", 2, 12), ("Music", 1, 0), ("Hours", 5, 9)])
    expect tab.is_visible("1 point too many") and tab.is_disabled("Save response")

    for _ in 0..2 { tab.click("Take a point from Hours") }
    expect tab.is_visible("1 point left to spend") and tab.is_disabled("Save response")
    expect tab.count(css(".coins .unspent")) == 1

    tab.click("Give a point to Showers")
    expect tab.is_visible("All 20 points spent") and tab.is_disabled("Give a point to Music")
    tab.click("Save response")
    expect saved_marks(ann) == [("Showers", 2, 13), ("Music", 1, 0), ("Hours", 5, 7)]
  })
}

test "the form warns that the totals can give a response away" with test_tabs {
  play(() => {
    tab = open_gym().open_tab("/respond")
    warning = "The totals change as soon as you save, so someone watching them could work out what you said."
    expect tab.has_text(css(".response"), "are only shown the totals. {warning}")
  })
}

test "choosing Don't use gives a feature's points back, and drops its rating" with test_tabs {
  play(() => {
    (_, ann) = (open_gym(), joined("ann"))
    respond(ann, [("Showers", 1, 14), ("Parking", 3, 6)])
    tab = ann.open_tab("/respond")
    expect tab.is_checked("Showers: 1, Awful") and tab.value("Points for Showers") == "14"
    tab.click("Showers: don't use")
    expect tab.is_visible("14 points left to spend") and not tab.is_checked("Showers: 1, Awful")
    tab.type("Points for Parking", "20")
    tab.click("Save response")
    expect saved_marks(ann) == [("Parking", 3, 20)]
  })
}

test "a half-finished response lasts through a reload, and isn't counted" with test_tabs {
  play(() => {
    (_, ann) = (open_gym(), joined("ann"))
    tab = ann.open_tab("/respond")
    fill_in(tab, [("Parking", 2, 8)])
    tab.reload()
    expect tab.is_checked("Parking: 2, Poor") and tab.is_visible("12 points left to spend")
    expect saved_marks(ann).is_empty()
  })
}

test "a member withdraws their response, and gets a blank form" with test_tabs {
  play(() => {
    (_, ann) = (open_gym(), joined("ann"))
    respond(ann, [("Showers", 1, 20)])
    tab = ann.open_tab("/respond")
    tab.click("Withdraw")
    tab.click("Withdraw it")
    expect saved_marks(ann).is_empty() and tab.is_visible("20 points left to spend")
  })
}

test "points that are typed for an unrated feature are pointed out, and refused" with test_tabs {
  play(() => {
    (_, ann) = (open_gym(), joined("ann"))
    tab = ann.open_tab("/respond")
    tab.type("Points for Music", "20")
    expect tab.is_visible("Rate this to give it points.")
    tab.click("Save response")
    expect tab.is_visible("You've put points on Music without rating it. Rate it, or move them.")
    expect saved_marks(ann).is_empty()
  })
}

test "the purse counts a number however the member's keyboard writes it" with test_tabs {
  (five, twenty_five) = each(("５", "２５"), ("٥", "٢٥"), ("5\u{a0}", "\u{a0}25"))
  play(() => {
    (_, ann) = (open_gym(), joined("ann"))
    tab = ann.open_tab("/respond")
    fill_in(tab, [("Showers", 2, 20), ("Music", 1, 0)])
    tab.type("Points for Music", twenty_five)
    tab.click("Save response")
    expect tab.is_visible("Give from 0 to 20 points.") and saved_marks(ann).is_empty()

    tab.type("Points for Showers", "15")
    tab.type("Points for Music", five)
    expect tab.texts(css(".purse")) == ["All 20 points spent"]
    tab.click("Save response")
    expect saved_marks(ann) == [("Showers", 2, 15), ("Music", 1, 5)]
  })
}

test "the purse doesn't call the points spent while a field refuses its entry" with test_tabs {
  play(() => {
    (_, ann) = (open_gym(), joined("ann"))
    tab = ann.open_tab("/respond")
    fill_in(tab, [("Showers", 2, 20), ("Music", 1, 0)])
    tab.type("Points for Music", each("２５", "abc"))
    expect tab.texts(css(".purse")) == ["Check your points"]
    tab.click("Save response")
    expect saved_marks(ann).is_empty()

    tab.type("Points for Music", "25")
    expect tab.texts(css(".purse")) == ["25 points too many"]
    for nothing in ["0", ""] {
      tab.type("Points for Music", nothing)
      expect tab.texts(css(".purse")) == ["All 20 points spent"]
    }
  })
}

test "Enter saves a blank points field as 0" with test_tabs {
  play(() => {
    (_, di) = (open_gym(), joined("di"))
    tab = di.open_tab("/respond")
    fill_in(tab, [("Showers", 5, 20), ("Music", 5, 0)])
    tab.type("Points for Music", "")
    tab.press_in("Points for Music", "enter")
    expect saved_marks(di) == [("Showers", 5, 20), ("Music", 5, 0)]
    expect not tab.has_text(css("body"), "This is required")
  })
}

table Key    | typed: Str {
  zero       | "0"
  five       | "5"
  wide_zero  | "０"
  wide_five  | "５"
  minus      | "-"
  point      | "."
  letter     | "a"
  space      | " "
  wide_space | "\u{3000}"
}

type Keys = List<Key> where it.size <= 3
type Sending = click | enter_there | enter_elsewhere

test "the purse says that all is spent just when the points can be saved, however they're sent" (
  keys: Keys,
  leaves_five: Bool,
  reloads: Bool,
  sending: Sending,
) with test_tabs {
  set_time_limit(2m)
  play(() => {
    meg = open_gym()
    tab = meg.open_tab("/respond")
    fill_in(tab, [("Showers", 2, if leaves_five { 15 } else { 20 }), ("Music", 1, 0)])
    tab.type("Points for Music", keys.map(it => it.typed).join(""))
    if reloads { tab.reload() }
    says_spent = tab.is_visible("All 20 points spent")

    // If five are left, an entry that's refused gets one of the other messages.
    expect not (leaves_five and tab.is_visible("Check your points"))
    match sending {
      :click => if tab.is_enabled("Save response") { tab.click("Save response") }
      :enter_there => tab.press_in("Points for Music", "enter")
      :enter_elsewhere => tab.press_in("Points for Showers", "enter")
    }

    expect says_spent == (not saved_marks(meg).is_empty())
  })
}

test "a member is told before a save drops a rating that had no points" with test_tabs {
  play(() => {
    (meg, ann) = (open_gym(), joined("ann"))
    respond(ann, [("Showers", 2, 20), ("Music", 1, 0)])
    retire(meg, "Music")
    expect ann.open_tab("/respond").texts(css(".alert"))
      == ["Music has been retired. Your rating of it counts until you save a new response."]
  })
}

test "the form warns of just the ratings that saving it would drop" with test_tabs {
  points: Points = each(0, 1, 20)
  retired = ["Showers", "Music", "Hours"].filter(_ => each(false, true))
  play(() => {
    (meg, ann) = (open_gym(), joined("ann"))
    before: List<Mark> = [("Showers", 2, 20 - points), ("Parking", 3, 0), ("Music", 1, points)]
    respond(ann, before)
    for name in retired { retire(meg, name) }
    tab = ann.open_tab("/respond")
    warned_of = tab.texts(css(".alert")).map(it => Text(it.cut(' ').0))

    freed = before.filter(it => retired.has(it.0)).sum(it => Int(it.2))
    tab.type("Points for Parking", "{freed}")
    tab.click("Save response")
    kept = saved_marks(ann).map(it => it.0)
    expect tab.address() == "/"
    expect warned_of == before.map(it => it.0).filter(name => not kept.has(name))
  })
}
