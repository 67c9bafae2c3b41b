# Reviews

## 2027-01-08, second review (cb6b4d6)
Three bugs, all on the page. Two report success for something that wasn't done, and the third is a misplaced name on the chart. I found no wrong score, and no way to reach what isn't yours. The code hasn't changed since the review below, so its two bugs still stand.

### What I tried
- **Outages that outlast the page's retries,** and then the same action again: saving, reminding, inviting and disabling. Also a tab that's closed during a save, and reopened up to twenty days later.
- **Accounts:** inviting an address that's taken, inviting again, and invitations that have expired or been disabled. Also a session that ends on a half-filled form, a manager demoted on the People screen, Back after signing out, and restarts with other ADMIN_EMAILs.
- **A manager's forms,** while someone else rates, renames, deletes or posts news. Also withdrawing from another tab, and a feature that's retired and brought back under an open form.
- **The built server in Chromium:** the chart for 50 members and 16 features, at two widths, and a form of 403 features.
- **An upgrade** from the release before rounds, with a form open and an invitation waiting. Going back was refused whenever it would have lost something.
- **Whether a manager can tell who responded** from a reminder's reply or the live updates that follow. I couldn't.
- **Not tried:** out/backup and the Dockerfile, since `stet deploy docker` needs a tool that wasn't installed.

To see a bug, give its lines to `stet eval src/main.stet`.

### Bugs
**1. After an outage, "Everyone has been reminded." is shown when nobody was.**
- Input: Meg confirms "Remind everyone" in Round 1. It reaches the server, but her connection drops for 40 seconds before the reply comes. Once it's back, every row reads "Reminded". Without reloading, she starts Round 2 and confirms "Remind everyone" again.
- Right answer: everyone is reminded for Round 2, as the ticket's case 4 and README.md have it.
- What it did: no mail went, and every row still offered "Remind". The page said "Everyone has been reminded.", beside "That was the same as your earlier try, so it's been saved only once." It was the same five hours later, and I also saw it in Chromium with the built server. Pressing once more, or reloading first, works.
- Within one round, the same thing skips someone who has joined since. After such an outage, one row's "Remind" in the next round also does nothing, and nor does inviting the same person again after withdrawing their invitation. Those show only the "earlier try" notice.

This should print `(true, ["ann", "bo", "cy", "meg"])`, and prints `(true, [])`.

    m = first_round(); t = m.meg.open_tab("/people"); t.click("Remind everyone")
      t.set_network(:lost_reply(1)); t.click("Send reminders"); t.set_network(:offline); wait(40s); t.set_network(:ok); wait(1m)
        start_round(m.meg); wait(5s); t.click("Remind everyone"); t.click("Send reminders"); (t.is_visible("Everyone has been reminded."), reminded(m.meg))

**2. "Your response is counted." is shown for a response that wasn't saved.** This needs a rarer fault.
- Input: Di saves Sauna 1 with 20 points. It's stored, but for 45 seconds the reply to each of her writes is lost, and the page says "This may or may not have been saved." She withdraws it, enters the same answer again, and saves.
- Right answer: it's saved, since it follows every rule and the page says that it counts.
- What it did: it went to the results with "Thank you. Your response is counted." and the same "earlier try" notice. She had no response. A different answer is saved properly, and so is the same one after a plain spell offline.

This should print `(true, [("Sauna", 1, 20)])`, and prints `(true, [])`.

    m = first_round(); di = joined("di"); t = di.open_tab("/respond"); fill_in(t, [("Sauna", 1, 20)])
      t.set_network(:lost_reply(1000)); t.click("Save response"); wait(45s); t.set_network(:ok); wait(30s); t.click("Withdraw"); t.click("Withdraw it"); wait(5s)
        fill_in(t, [("Sauna", 1, 20)]); t.click("Save response"); (t.is_visible("Thank you. Your response is counted."), saved_marks(di))

**3. The chart puts one feature's name beside another's dot.**
- Input: four responses, as below. Changing rooms is 2nd, with 6 points, and Pool is 4th, with 5. Both are rated 1.0.
- Right answer: a dot is shown with its own name, or with none. NOTES.md allows a name to be left off, but not another to take its place.
- What it did: the chart reads "2 Pool". Pool's dot is all but hidden behind dot 2, and Changing rooms isn't named anywhere on it. The list beside it is right. The one random club that I drew, of 50 members, had the same fault.

This saves the picture in tmp/screenshots/chart.png.

    meg = signed_in("meg"); for name in ["Showers", "Changing rooms", "Pool", "Parking"] { _ = add_feature(meg, name) }
      for name in ["ann", "bo", "cy"] { respond(joined(name), [("Showers", 3, 16), ("Changing rooms", 1, 1), ("Pool", 1, 1), ("Parking", 2, 2)]) }
        respond(meg, [("Showers", 3, 14), ("Changing rooms", 1, 3), ("Pool", 1, 2), ("Parking", 2, 1)]); meg.open_tab("/").screenshot("chart", whole_page: true)

### For the owner to decide
- **A row reads "Invited" after its link has stopped working.** That happens after a week, or if the invitee is disabled and enabled again. Once it has expired they can neither join nor get a new link, and nothing tells a manager to invite them again.
- **Inviting someone again can lower their role without a word.** There's no "Send again", and the dialog starts at "member". So Di, who was invited as a manager, became an invited member.
- **Two features can have names that look the same.** "Sauna" was accepted a second time with a soft hyphen or a direction mark in it, as pasted text can have. The two would split their points.
- **As a round starts, an unrated feature's page reads "Place 1",** beside "Not rated yet", since all the scores are 0.

## 2027-01-08, after reminders (d56d0d8)
Two small bugs, both on the page. I found no wrong score, no lost response, no second reminder, and no way to reach what isn't yours.

### What I tried
- **The built server, with a local relay:** visitors and members at a manager's calls, thirty reminders at once, a call repeated in the next round, and joining with an invited address. Also odd club names and addresses, wrong mail settings, a second server on the same data, and a data file cut short.
- **The relay:** down, busy, refusing a third of the addresses, and hanging up at several points in a mail.
- **A large club,** of 1,500 members and 40 features. The scores of 1,000 random responses, each replaced once, matched my own sums. Through four restarts and kills, "Remind everyone" mailed each of the 501 others once.
- **The page, in scenes:** a half-filled form while features are added, moved, renamed, retired or deleted, or the round closes, with the form left open, reloaded or reopened. Also two devices, lost replies, and a second person at the same browser.

### Bugs
**1. After a reload, a rating is saved for a renamed feature with no warning.**
- Input: Nobody has rated Sauna. Di rates Parking 2 with 12 points, and Sauna 1 with 8, and doesn't save yet. While her form is open, Meg renames Sauna to Towels. Di reloads the page, and presses "Save response" once.
- Right answer: that Save is stopped, as it is without the reload. NOTES.md says "If a member's response or the list of features changes while they're editing, their first Save is stopped so that they can look again."
- What it did: the form showed Towels as Awful with 8 points, under "You typed this earlier", and nothing said that a name had changed. The first Save went through. So her complaint about the sauna adds 32 to Towels' score.
- The first Save isn't stopped either if a feature was added or moved before the reload, or if she reopens the form after saving from another device. In that case, what's saved mixes her unsaved entries with the other device's response.

To see it, give this to `stet eval src/main.stet`. It should print `[]`, and prints `[("Parking", 2, 12), ("Towels", 1, 8)]`.

    m = first_round(); di = joined("di"); tab = di.open_tab("/respond")
      fill_in(tab, [("Parking", 2, 12), ("Sauna", 1, 8)]); wait(3s); rename(m.meg, "Sauna", "Towels"); wait(5s); tab.reload(); wait(3s); tab.click("Save response"); saved_marks(di)

**2. A feature that nobody has rated can't be retired from the page.**
- Input: Meg lists Sauna, nobody rates it, and she opens the Features screen to retire it while it's shut.
- Right answer: she can. NOTES.md has it as settled that "A manager may retire any feature", and README.md says so too.
- What it did: Sauna's row offers only Delete and Edit. Deleting loses its description and news, and it can't be brought back.

### For the owner to decide
I saw each of these, and each looks deliberate. Gaps that NOTES.md lists as settled are left out.
- **One relay fault can lose a whole round's reminders.** For five seconds, my relay hung up after each mail's last line, without keeping it. All 200 mails of "Remind everyone" were lost. Every row read "Reminded", and asking again sent nothing. Only the server's log told of it. NOTES.md's open question and README.md call such a loss rare, but it needn't be one mail at a time. Should sending pause after a few, or a manager be told?
- **Someone can read "Reminded" with no mail and no response, and can't be reminded again in that round.** It happens if they were spared and then withdraw. It also happens if they're disabled while their mail waits for the relay, and enabled two minutes later.
- **The relay's log shows who had responded.** "Remind everyone" mailed exactly those who hadn't. In a small club, the manager may well run the relay's account.
- **A round that closes with one response shows it for good.** Bo could read all of Ann's ratings and points after she had withdrawn. The confirmation doesn't warn the manager of that.
- **One retired feature blanks a whole unsaved form.** Di fills in three features and goes to Results, and Meg retires one of them. Back on her form, all three are blank, and are quoted under "These couldn't be put back". Renaming or deleting one does the same. NOTES.md doesn't mention this. Had she stayed on the form, only that feature would have gone.
