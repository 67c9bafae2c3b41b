# Notes

## Open questions
None.

## Rules that always hold
Who may see and do what:
- A visitor sees the club's name, and can sign in or join. Nothing else.
- A member sees the repair list, the chart and each feature's totals, in every round. They can save, replace and withdraw their own response.
- A manager can also list features, post news of repairs, start a new round, send reminders, name the club, and look after accounts.
- Nobody is shown whose a rating is, or who responded in any round, and that includes managers. The totals can still give a response away, and the form says so.

Invitations:
- Nobody becomes a manager by accepting an invitation whose role came from a manager who has since been disabled or demoted. The one exception is a removal that left no trace, before sponsors were recorded (below).

Responses:
- A response counts only if it spends exactly twenty points.
- Points go only on features that the member rated, and no feature is rated twice.
- A member has at most one response. Saving a new one replaces the old one completely.
- Nobody can add, change or remove someone else's response. Nor can a manager.
- A new response rates only features that are listed and not retired.
- Nobody's rating is saved under a name other than the one they rated, unless they were told first.
- A feature that's rated in a saved response or a closed round can't be renamed or deleted, since that would change what was said.

Rounds:
- Rounds are numbered from 1, and exactly one is open. Only a manager closes it, and only once it has a response.
- A closed round's results are exactly those at the moment it closed, and nothing that anyone does later changes them.
- A response counts once, and only in the round in which its member saved it.
- Starting a round changes nobody's ratings or points.

What the page reports:
- When it says that a response is counted, or that everyone has been reminded, it's so.

Reminders:
- Only a manager can send a reminder, and only to an active account.
- However often managers ask, nobody is reminded twice in one round.
- Once it can't be told whether a reminder went, the rest wait at least a minute, and then go by themselves. So a fault of under a minute loses ten at most.
- Reminding changes no response and no result.
- No mail goes to someone who has responded in the open round. Reminding them looks to a manager just like reminding anyone else, so it doesn't show who responded.

The repair list:
- A feature's score is each member's points for it, times how far their rating falls short of 5, added up.
- A higher score is always higher on the list, and equal scores share a place.
- Complaints that nobody spent a point on add nothing to a score.
- An average is shown as 3.5 or more exactly when the feature is liked.

Upgrades:
- A club that's already saved still opens, with the same responses, scores, places and labels. Responses from before there were rounds belong to Round 1.

## Other rules
The owner has settled these:
- A manager may retire any feature, and edit any description. But for a feature that has no ratings, the Features screen offers "Delete" in place of "Retire".
- There's one response for each account, a manager's included. The app can't tell who is behind an address.
- A disabled member can't sign in, and their response keeps counting until its round closes.
- A lost reminder is better than a second copy. One that may or may not have gone isn't sent again, and its row still reads "Reminded".
- The totals are live, and need a sign-in.
- Labels name the chart's quarters, by the plain average, so that a loud gripe stays visible. The score alone gives the order.
- If a club from before sponsors were recorded has a disabled manager, its invitations become invitations to be a member as it's upgraded. A manager who was demoted, or was enabled again, left no trace, so then they keep their role.
- Someone who is only invited as a manager isn't one of "every manager", so disabling or demoting them changes no other invitation.

The rest:
- Ratings are whole numbers from 1 to 5. A rated feature may get no points, or all twenty.
- Features with equal scores are listed in the manager's order.
- A feature is *important* if it has some points, and at least an even share of those on current features. It's *liked* if its plain average rating, before rounding, is at least 3.5. Those give its label: Real problem (important, not liked), Valued (both), Minor gripe (neither) or Doing fine (only liked).
- An average is written to the nearest tenth, except that one of at least 3.45 and below 3.5 is written as 3.4. Its dot is at the exact average.
- Two features can't have the same name, whatever its case or spacing, even if one is retired. A name has up to 40 characters. A description has up to 140.
- A retired feature can be brought back, with the ratings that it still has. A member who saves a new response meanwhile loses theirs for it, and their form warns them first.
- A manager can mark a repair planned, under way or fixed, with a note of up to 500 characters. That never changes a score. Members who rated it before it was fixed are asked to look again, until they next save.
- If a member's saved answers or the list of features have changed since they typed, their first Save is stopped and says why, also after a reload or on reopening the form. A new description or news of a repair doesn't stop it.
- A feature that goes leaves an open form, and its points come back. If one that they'd filled in is renamed or goes while the form is closed, all their unsaved entries are left out of it, and quoted above it.
- If an outage leaves a request in doubt, asking again is a new request. The page may stop that press once, and says that it wasn't sent. The next press is carried out. A form whose saved value has changed is stopped for that first.
- If the reply to a Save comes after its round has closed or it has been withdrawn, the page says that in place of "counted". Likewise for "Remind everyone", if someone active is no longer marked.
- Starting a round is refused if the one that was open when the manager was asked to confirm has since closed.
- A response from an earlier round fills in its member's form, and the front page asks them to respond again. Saving it counts, even unchanged. Until then, a feature's page doesn't show their own part.
- If the round changes while a form is open, its first Save is stopped and says why, even if nothing was typed. What was typed stays.
- Withdrawing erases the saved response, whichever round it's from, and blanks the form, unsaved typing included.
- A reminder's mail is decided as it's about to go, which may be after an outage. It has the club's name at that moment. It's dropped for good if a try finds that its person has responded or is disabled, or that its round has closed. Until then it's tried again, even if the relay refuses it or the last feature is retired.
- Someone who was spared a mail has still had that round's reminder, even if they then withdraw their response.
- A row that reads "Reminded" goes on doing so while its account is disabled.
- A score per response is written to one decimal, with halves rounded up. It's compared, as written, with the round just before, if the feature was rated and not retired when that closed. A closed round's list keeps its comparisons.
- A feature's history has a row for each round in which it has ratings, newest first.
- Results are called early while the open round has some responses, but fewer than half of the last round's.
- While a points field holds an entry that it refuses, the purse says "Check your points" in place of "All 20 points spent", and Save only points out that field. A blank field counts as 0, however the form is sent.
- On the chart, features with the same figures share a dot ("Sauna and 1 more"), an unrated one has none, and every dot is at its exact figures. A name is shown only if its dot's number can be read, and there's room for it nearer to that dot than to any other such dot.
- A long name wraps to fit the screen, even if it has no space. In the header, the club's name is cut short after two lines.
- A new club is called "Our club", and anyone can join it. Making it invitation only also stops anyone who is partway through joining.
- An invitation owes its role of manager to its *sponsor*: whoever last gave it that role, by inviting, by inviting again or by "Make manager". One saved before sponsors were recorded counts as given by every manager.
- When a manager is disabled or demoted, each unaccepted invitation that they sponsor becomes an invitation to be a member, at the same moment. Its link still works, and any remaining manager can make that person a manager again. Bringing the removed manager back restores nothing.
