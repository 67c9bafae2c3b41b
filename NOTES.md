# Notes

## Open questions
None. The owner has settled how labels and sponsors work, and the limits on retiring, descriptions, accounts, live totals and lost reminders that README.md warns managers of.

## Rules that always hold
Who may see and do what:
- A visitor sees the club's name, and can sign in or join. Nothing else.
- A member sees the repair list, the chart and each feature's totals, in every round. They can save, replace and withdraw their own response.
- A manager can also list features, post news of repairs, start a new round, send reminders, name the club, and look after accounts.
- Nobody is shown whose a rating is, or who responded in any round, and that includes managers. The totals can still give a response away, and the form says so.
- Nobody becomes a manager by an invitation whose *sponsor* has since been disabled or demoted. The sponsor is whoever last gave it that role, by inviting or by "Make manager". As they go, it becomes an invitation to be a member, with the same link, and only "Make manager" or a new invitation restores the role. One from before sponsors were recorded counts as given by every manager who has accepted their own invitation. The one exception is a removal that left no trace before that upgrade, as README.md explains.

Responses:
- A response counts only if it spends exactly twenty points, all on features that it rates, and rates none twice. A new one rates only features that are listed and not retired.
- A member has at most one response, and saving replaces it completely. Nobody else can add, change or remove it, not even a manager.
- Nobody's rating is saved under a name other than the one they rated, unless they were told first.
- A feature that's rated in a saved response or a closed round can't be renamed or deleted, since that would change what was said.

Rounds:
- Rounds are numbered from 1, and exactly one is open. Only a manager closes it, and only once it has a response.
- A closed round's results are exactly those at the moment it closed, and nothing that anyone does later changes them.
- A response counts once, and only in the round in which its member saved it. Starting a round changes nobody's ratings or points.

Reminders:
- Only a manager can send a reminder, and only to an active account. It changes no response and no result.
- However often managers ask, nobody is reminded twice in one round.
- No mail goes to someone who has responded in the open round. Reminding them looks to a manager just like reminding anyone else.
- Once it can't be told whether a reminder went, the rest wait at least a minute, and then go by themselves. So a fault of under a minute loses ten at most.

The repair list:
- A feature's score is each member's points for it, times how far their rating falls short of 5, added up. So a complaint that has no points adds nothing.
- A higher score is always higher on the list, and equal scores share a place.
- An average is shown as 3.5 or more exactly when the feature is *liked*, which means that its plain average rating is at least 3.5 before rounding. So one from 3.45 to just below 3.5 is written as 3.4, and any other to the nearest tenth.

The page and the saved data:
- When the page says that a response is counted, or that everyone has been reminded, it's so. If a late reply finds that it no longer holds, the page says why instead.
- A club that's already saved still opens, with the same responses, scores, places and labels.

## Other rules
These are the ones that neither SPEC.md nor README.md gives.

Features:
- Two features can't have the same name, whatever its case or spacing, even if one is retired. A name has up to 40 characters, and a description up to 140.
- A retired feature can be brought back, with the ratings that it still has. A member's form warns them before a save drops their rating of one.
- A manager can mark a repair planned, under way or fixed, with a note of up to 500 characters. That never changes a score. Members who rated it before it was fixed are asked to look again, until they next save.

The response form:
- Ratings are whole numbers. A rated feature may get no points, or all twenty.
- A blank points field counts as 0. While one holds an entry that it refuses, the purse says "Check your points" in place of "All 20 points spent", and Save only points out that field.
- A member's first Save is stopped if a new round has started while the form was open, even if they typed nothing. It's also stopped if their saved answers or the list of features have changed since they typed, even after a reload or on reopening the form, though not for a new description or news of a repair. One stop gives every reason, and what they typed stays.
- A feature that goes leaves an open form, and its points come back. If one that they'd filled in is renamed or goes while the form is closed, all their unsaved entries are left out of it, and quoted above it.
- While a member's response is from an earlier round, the front page asks them to respond again, and a feature's page doesn't show their own part. Saving it counts, even unchanged.
- Withdrawing erases the saved response, whichever round it's from, and blanks the form, unsaved typing included.

Results:
- A feature is *important* if it has some points, and at least an even share of those on current features. Its label is Real problem (important, not liked), Valued (both), Minor gripe (neither) or Doing fine (only liked).
- Features with equal scores are listed in the manager's order, which the form follows too.
- On the chart, every dot is at its exact figures, features with the same figures share one ("Sauna and 1 more"), and an unrated feature has none. A name is shown only if its dot's number can be read, and there's room for it nearer to that dot than to any other such dot.
- A score per response is compared, as written, with the round just before, if the feature was rated and not retired when that closed. A closed round's list keeps its comparisons.
- A feature's history has a row for each round in which it has ratings, newest first.
- Results are called early while the open round has some responses, but fewer than half of the last round's.

Reminders:
- Each person gets a mail of their own, such as "Our club: have your say in Round 2", whose link signs nobody in. It's decided as it's about to go, and has the club's name at that moment. It's dropped for good if a try finds that its person has responded or is disabled, or that its round has closed. Until then it's tried again, even if the relay refuses it or the last feature is retired.
- A row that reads "Reminded" goes on doing so while its account is disabled. Someone who was spared a mail has still had that round's reminder, even if they then withdraw their response.

The rest:
- A new club is called "Our club", and anyone can join it. Making it invitation only also stops anyone who is partway through joining.
- Starting a round is refused if the one that was open when the manager was asked to confirm has since closed.
- If an outage leaves a request in doubt, asking again is a new request. The page may stop that press once, and says that it wasn't sent. The next press is carried out. A form whose saved value has changed is stopped for that first.
- A long name wraps to fit the screen, even if it has no space. In the header, the club's name is cut short after two lines.
