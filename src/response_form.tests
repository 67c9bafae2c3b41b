// Filling in, saving and withdrawing a response on the page. stopped_save.tests has the Saves that
// are stopped, and keyboard.tests has the form with no mouse.
import test_tabs { css }
import server/scenarios { wait }
import ../share/scale { Points }
import ./helpers {
  Mark, Members, fill_in, first_round, joined, open_feature, open_gym, post_stage, respond, retire,
  saved_marks, start_round, totals,
}
import ./main { play }
import ./results
import ./rounds

with scenarios, test_tabs

test "the form counts the points, and saves only when they come to twenty" {
  play(() => {
    (_, ann) = (open_gym(), joined("ann"))
    tab = ann.open_tab("/respond")
    expect tab.is_visible("20 points left to spend") and tab.is_disabled("Give a point to Showers")
    tab.type("Points for Showers", "25")
    expect tab.is_visible("5 points too many")
    tab.type("Points for Parking", "")  // A field that's left blank goes back to 0.
    fill_in(tab, [("Showers", 2, 12), ("Music", 1, 0), ("Hours", 5, 9)])
    expect tab.is_visible("1 point too many") and tab.is_disabled("Save response")

    for _ in 0..2 { tab.click("Take a point from Hours") }
    expect tab.is_visible("1 point left to spend") and tab.is_disabled("Save response")
    expect tab.count(css(".coins .unspent")) == 1

    tab.click("Give a point to Showers")
    expect tab.is_visible("All 20 points spent") and tab.is_disabled("Give a point to Music")
    tab.click("Save response")
    expect saved_marks(ann) == [("Showers", 2, 13), ("Music", 1, 0), ("Hours", 5, 7)]
  })
}

test "the form warns that the totals can give a response away" {
  play(() => {
    tab = open_gym().open_tab("/respond")
    warning = "The totals change as soon as you save, so someone watching them could work out what you said."
    expect tab.has_text(css(".response"), "are only shown the totals. {warning}")
  })
}

test "choosing Don't use gives a feature's points back, and drops its rating" {
  play(() => {
    (_, ann) = (open_gym(), joined("ann"))
    respond(ann, [("Showers", 1, 14), ("Parking", 3, 6)])
    tab = ann.open_tab("/respond")
    expect tab.is_checked("Showers: 1, Awful") and tab.value("Points for Showers") == "14"
    tab.click("Showers: don't use")
    expect tab.is_visible("14 points left to spend") and not tab.is_checked("Showers: 1, Awful")
    tab.type("Points for Parking", "20")
    tab.click("Save response")
    expect saved_marks(ann) == [("Parking", 3, 20)]
  })
}

test "a half-finished response lasts through a reload, and isn't counted" {
  play(() => {
    (_, ann) = (open_gym(), joined("ann"))
    tab = ann.open_tab("/respond")
    fill_in(tab, [("Parking", 2, 8)])
    tab.reload()
    expect tab.is_checked("Parking: 2, Poor") and tab.is_visible("12 points left to spend")
    expect saved_marks(ann).is_empty()
  })
}

test "a member withdraws their response, and gets a blank form" {
  play(() => {
    (_, ann) = (open_gym(), joined("ann"))
    respond(ann, [("Showers", 1, 20)])
    tab = ann.open_tab("/respond")
    tab.click("Withdraw")
    tab.click("Withdraw it")
    expect saved_marks(ann).is_empty() and tab.is_visible("20 points left to spend")
  })
}

test "points that are typed for an unrated feature are pointed out, and refused" {
  play(() => {
    (_, ann) = (open_gym(), joined("ann"))
    tab = ann.open_tab("/respond")
    tab.type("Points for Music", "20")
    expect tab.is_visible("Rate this to give it points.")
    tab.click("Save response")
    expect tab.is_visible("You've put points on Music without rating it. Rate it, or move them.")
    expect saved_marks(ann).is_empty()
  })
}

test "the purse counts a number however the member's keyboard writes it" {
  (five, twenty_five) = each(("５", "２５"), ("٥", "٢٥"), ("5\u{a0}", "\u{a0}25"))
  play(() => {
    (_, ann) = (open_gym(), joined("ann"))
    tab = ann.open_tab("/respond")
    fill_in(tab, [("Showers", 2, 20), ("Music", 1, 0)])
    tab.type("Points for Music", twenty_five)
    tab.click("Save response")
    expect tab.is_visible("Give from 0 to 20 points.") and saved_marks(ann).is_empty()

    tab.type("Points for Showers", "15")
    tab.type("Points for Music", five)
    expect tab.texts(css(".purse")) == ["All 20 points spent"]
    tab.click("Save response")
    expect saved_marks(ann) == [("Showers", 2, 15), ("Music", 1, 5)]
  })
}

test "the purse doesn't call the points spent while a field refuses its entry" {
  play(() => {
    (_, ann) = (open_gym(), joined("ann"))
    tab = ann.open_tab("/respond")
    fill_in(tab, [("Showers", 2, 20), ("Music", 1, 0)])
    tab.type("Points for Music", each("２５", "abc"))
    expect tab.texts(css(".purse")) == ["Check your points"]
    tab.click("Save response")
    expect saved_marks(ann).is_empty()

    tab.type("Points for Music", "25")
    expect tab.texts(css(".purse")) == ["25 points too many"]
    for nothing in ["0", ""] {
      tab.type("Points for Music", nothing)
      expect tab.texts(css(".purse")) == ["All 20 points spent"]
    }
  })
}

test "Enter saves a blank points field as 0" {
  play(() => {
    (_, di) = (open_gym(), joined("di"))
    tab = di.open_tab("/respond")
    fill_in(tab, [("Showers", 5, 20), ("Music", 5, 0)])
    tab.type("Points for Music", "")
    tab.press_in("Points for Music", "enter")
    expect saved_marks(di) == [("Showers", 5, 20), ("Music", 5, 0)]
    expect not tab.has_text(css("body"), "This is required")
  })
}

table Key    | typed: Str {
  zero       | "0"
  five       | "5"
  wide_zero  | "０"
  wide_five  | "５"
  minus      | "-"
  point      | "."
  letter     | "a"
  space      | " "
  wide_space | "\u{3000}"
}

type Keys = List<Key> where it.size <= 3
type Sending = click | enter_there | enter_elsewhere

test "the purse says that all is spent just when the points can be saved, however they're sent" (
  keys: Keys,
  leaves_five: Bool,
  reloads: Bool,
  sending: Sending,
) {
  set_time_limit(2m)
  play(() => {
    meg = open_gym()
    tab = meg.open_tab("/respond")
    fill_in(tab, [("Showers", 2, if leaves_five { 15 } else { 20 }), ("Music", 1, 0)])
    tab.type("Points for Music", keys.map(it => it.typed).join(""))
    if reloads { tab.reload() }
    says_spent = tab.is_visible("All 20 points spent")

    // If five are left, an entry that's refused gets one of the other messages.
    expect not (leaves_five and tab.is_visible("Check your points"))
    match sending {
      :click => if tab.is_enabled("Save response") { tab.click("Save response") }
      :enter_there => tab.press_in("Points for Music", "enter")
      :enter_elsewhere => tab.press_in("Points for Showers", "enter")
    }

    expect says_spent == (not saved_marks(meg).is_empty())
  })
}

// ## Retired features

test "a member is told before a save drops a rating that had no points" {
  play(() => {
    (meg, ann) = (open_gym(), joined("ann"))
    respond(ann, [("Showers", 2, 20), ("Music", 1, 0)])
    retire(meg, "Music")
    expect ann.open_tab("/respond").texts(css(".alert"))
      == ["Music has been retired. Your rating of it counts until you save a new response."]
  })
}

test "the form warns of just the ratings that saving it would drop" {
  points: Points = each(0, 1, 20)
  retired = ["Showers", "Music", "Hours"].filter(_ => each(false, true))
  play(() => {
    (meg, ann) = (open_gym(), joined("ann"))
    before: List<Mark> = [("Showers", 2, 20 - points), ("Parking", 3, 0), ("Music", 1, points)]
    respond(ann, before)
    for name in retired { retire(meg, name) }
    tab = ann.open_tab("/respond")
    warned_of = tab.texts(css(".alert")).map(it => Text(it.cut(' ').0))

    freed = before.filter(it => retired.has(it.0)).sum(it => Int(it.2))
    tab.type("Points for Parking", "{freed}")
    tab.click("Save response")
    kept = saved_marks(ann).map(it => it.0)
    expect tab.address() == "/"
    expect warned_of == before.map(it => it.0).filter(name => not kept.has(name))
  })
}

// ## A response from an earlier round

test "a member is asked again, and their filled-in form counts only once it's saved" {
  play(() => {
    Members { meg, ann, bo, cy } = first_round()
    start_round(meg)
    expect not meg.open_tab("/").is_visible("Respond again")
    tab = open_feature(ann, "Showers")
    expect not tab.has_text(css("main"), "That adds")
    tab.click("Results")
    expect tab.has_text(css("main"), "Your response is from Round 1. Please respond again")
    tab.click("Respond again")
    expect tab.texts(css(".alert")) == [
      "This is filled in from your response in Round 1. It won't count in Round 2 until you save it.",
    ]
    expect tab.is_checked("Showers: 1, Awful") and tab.value("Points for Showers") == "12"
    tab.click("Showers: 5, Great")
    tab.click("Save response")
    expect tab.texts(css(".repairs .score")) == ["16", "0", "0", "0"]
    expect tab.is_visible("Change your response") and not tab.has_text(css("main"), "respond again")

    bo.open_tab("/respond").click("Save response")
    _ = cy.open_tab("/respond")
    expect totals(meg.send(Server.results.all())) == (2, [30, 21, 20, 0])
  })
}

test "points on a retired feature come back, and nothing says that an old response counts" {
  play(() => {
    Members { meg, ann, bo, .. } = first_round()
    start_round(meg)
    respond(ann, [("Showers", 5, 12), ("Parking", 3, 8), ("Sauna", 4, 0)])
    wait(1m)
    for name in ["Parking", "Sauna"] { retire(meg, name) }
    post_stage(meg, "Showers", :fixed)
    for round in [3, 4] {
      start_round(meg)
      tab = ann.open_tab("/")
      tab.click("Update your ratings")
      expect tab.is_checked("Showers: 5, Great") and tab.value("Points for Showers") == "12"
      expect tab.is_visible("Fixed since you rated it") and tab.is_visible("8 points left to spend")
      expect tab.texts(css(".alert")) == [
        Text(
          "This is filled in from your response in Round 2. It won't count in Round {round} until you save it."
        ),
        "Parking has been retired, so you can spend the 8 points you gave it on something else.",
        "Sauna has been retired, so saving will drop your rating of it.",
      ]
      expect not tab.has_text(css("main"), "counts")
      respond(bo, [("Music", 2, 20)])
    }
  })
}

test "withdrawing blanks the form, typing and all, and leaves a closed round's totals" {
  play(() => {
    Members { meg, bo, .. } = first_round()
    start_round(meg)
    if each(false, true) { respond(bo, saved_marks(bo)) }
    tab = bo.open_tab("/respond")
    if each(false, true) { fill_in(tab, [("Showers", 4, 7), ("Sauna", 2, 3)]) }
    tab.click("Withdraw")
    expect tab.has_text(css("dialog"), "Closed rounds keep their totals.")
    tab.click("Withdraw it")
    if each(false, true) { tab.reload() }
    expect tab.texts(css(".ratings label:has(:checked)")) == List.filled(4, Text("Don't use"))
    expect tab.is_visible("20 points left to spend") and tab.count(css(".alert")) == 0
    expect saved_marks(bo).is_empty() and bo.send(Server.results.all()).response_count == 0
    expect totals(bo.send(Server.rounds.one(1)).results) == (3, [93, 51, 20, 0])

    fill_in(tab, [("Showers", 3, 20)])
    tab.click("Save response")
    expect saved_marks(bo) == [("Showers", 3, 20)]
  })
}
