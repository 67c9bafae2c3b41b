# Reviews

## 2027-01-08, after reminders (d56d0d8)
Two small bugs, both on the page. I found no wrong score, no lost response, no second reminder, and no way to reach what isn't yours.

### What I tried
- **The built server, with a local relay:** visitors and members at a manager's calls, thirty reminders at once, a call repeated in the next round, and joining with an invited address. Also odd club names and addresses, wrong mail settings, a second server on the same data, and a data file cut short.
- **The relay:** down, busy, refusing a third of the addresses, and hanging up at several points in a mail.
- **A large club,** of 1,500 members and 40 features. The scores of 1,000 random responses, each replaced once, matched my own sums. Through four restarts and kills, "Remind everyone" mailed each of the 501 others once.
- **The page, in scenes:** a half-filled form while features are added, moved, renamed, retired or deleted, or the round closes, with the form left open, reloaded or reopened. Also two devices, lost replies, and a second person at the same browser.

### Bugs
**1. After a reload, a rating is saved for a renamed feature with no warning.**
- Input: Nobody has rated Sauna. Di rates Parking 2 with 12 points, and Sauna 1 with 8, and doesn't save yet. While her form is open, Meg renames Sauna to Towels. Di reloads the page, and presses "Save response" once.
- Right answer: that Save is stopped, as it is without the reload. NOTES.md says "If a member's response or the list of features changes while they're editing, their first Save is stopped so that they can look again."
- What it did: the form showed Towels as Awful with 8 points, under "You typed this earlier", and nothing said that a name had changed. The first Save went through. So her complaint about the sauna adds 32 to Towels' score.
- The first Save isn't stopped either if a feature was added or moved before the reload, or if she reopens the form after saving from another device. In that case, what's saved mixes her unsaved entries with the other device's response.

To see it, give this to `stet eval src/main.stet`. It should print `[]`, and prints `[("Parking", 2, 12), ("Towels", 1, 8)]`.

    m = first_round(); di = joined("di"); tab = di.open_tab("/respond")
      fill_in(tab, [("Parking", 2, 12), ("Sauna", 1, 8)]); wait(3s); rename(m.meg, "Sauna", "Towels"); wait(5s); tab.reload(); wait(3s); tab.click("Save response"); saved_marks(di)

**2. A feature that nobody has rated can't be retired from the page.**
- Input: Meg lists Sauna, nobody rates it, and she opens the Features screen to retire it while it's shut.
- Right answer: she can. NOTES.md has it as settled that "A manager may retire any feature", and README.md says so too.
- What it did: Sauna's row offers only Delete and Edit. Deleting loses its description and news, and it can't be brought back.

### For the owner to decide
I saw each of these, and each looks deliberate. Gaps that NOTES.md lists as settled are left out.
- **One relay fault can lose a whole round's reminders.** For five seconds, my relay hung up after each mail's last line, without keeping it. All 200 mails of "Remind everyone" were lost. Every row read "Reminded", and asking again sent nothing. Only the server's log told of it. NOTES.md's open question and README.md call such a loss rare, but it needn't be one mail at a time. Should sending pause after a few, or a manager be told?
- **Someone can read "Reminded" with no mail and no response, and can't be reminded again in that round.** It happens if they were spared and then withdraw. It also happens if they're disabled while their mail waits for the relay, and enabled two minutes later.
- **The relay's log shows who had responded.** "Remind everyone" mailed exactly those who hadn't. In a small club, the manager may well run the relay's account.
- **A round that closes with one response shows it for good.** Bo could read all of Ann's ratings and points after she had withdrawn. The confirmation doesn't warn the manager of that.
- **One retired feature blanks a whole unsaved form.** Di fills in three features and goes to Results, and Meg retires one of them. Back on her form, all three are blank, and are quoted under "These couldn't be put back". Renaming or deleting one does the same. NOTES.md doesn't mention this. Had she stayed on the form, only that feature would have gone.
