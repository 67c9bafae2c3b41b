# Notes

## Open questions
The brief leaves these open. Each has the answer that the app gives today.

**Please settle these before a release.** Each is a harm that the rules and the proofs allow.
1. **May a manager take a problem off the list?** Today they can retire any feature, even the top one. Responses that rated it keep counting, and its score shows below the list. But whoever saves again has to give up its rating and points, so retiring it for a while and bringing it back lowers its score. The alternative is to let members keep what they've said of a retired feature, and to keep it ranked.
2. **Is it one response for each person, or for each address?** Today, each address. Anyone who confirms one is a member, until a manager makes the club invitation only. Even then a manager can invite their own meg+1@ and meg+2@, and outvote everyone. The alternative is to check people against the club's membership list, or to let members see who has an account.
3. **May a manager shut a member out?** Today a disabled member can't respond, change their response or withdraw it. It keeps counting, and never expires, since otherwise disabling critics would move the list. The alternative is to let them withdraw it, or to have all responses expire.
4. **Must a response be secret from someone who watches the totals?** Today it isn't. In a club of any size, the change after one save is that member's whole response. A manager who sees them turn Active on the People screen, or who disables the others, can tell whose it is. The alternative is to publish the totals only after every few responses.
5. **May a manager rewrite a rated feature's description?** Today they can, at any time, so ratings of "Parking: cars" can come to stand under "Parking: bikes". The alternative is to fix it with the name, typos and all.
6. **Should a label agree with the score?** Today labels go by everyone's plain average. So complaints with no points behind them can make a feature that scores 0 a Real problem, and the one to fix first can be a Minor gripe. An average of 3.46 also shows as 3.5, and isn't liked. The alternative is to weight the average by points, and to judge it as it's shown.
7. **Should a manager's invitations end when they're removed?** Today each works for its week, even one that makes a new manager, unless someone withdraws it on the People screen. The alternative is to record who sent each, and end those with them.

And these:
- **Does a manager get a say?** Yes: one response, like any other member.
- **Does "everyone" include the public?** No. The results are for people who have signed in.

## Rules that always hold
Who may see and do what:
- A visitor sees the club's name, and can sign in or join. Nothing else.
- A member sees the repair list, the chart and each feature's totals. They can save, replace and withdraw their own response.
- A manager can also list features, post news of repairs, name the club, and look after accounts.
- Nobody is shown whose a rating is, or who has responded, and that includes managers. The live totals can still give a response away (question 4).

Responses:
- A response counts only if it spends exactly twenty points.
- Points go only on features that the member rated, and no feature is rated twice.
- A member has at most one response. Saving a new one replaces the old one completely.
- Nobody can add, change or remove someone else's response. Nor can a manager.
- A new response rates only features that are listed and not retired.
- A feature that someone has rated can't be renamed or deleted, since that would change what they said.

The repair list:
- A feature's score is each member's points for it, times how far their rating falls short of 5, added up.
- A higher score is always higher on the list, and equal scores share a place.
- Complaints that nobody spent a point on add nothing to a score.

## Other rules
- Ratings are whole numbers from 1 to 5. A rated feature may get no points, or all twenty.
- Features with equal scores are listed in the manager's order.
- A feature is *important* if it has some points, and at least an even share of those on current features. It's *liked* if its plain average rating, before rounding, is at least 3.5. Those give its label: Real problem (important, not liked), Valued (both), Minor gripe (neither) or Doing fine (only liked). Labels don't affect the order.
- Two features can't have the same name, whatever its case or spacing, even if one is retired. A name has up to 40 characters. A description has up to 140, and can be edited at any time.
- A retired feature can be brought back, with the ratings that it still has. A member who saves a new response meanwhile loses theirs for it, and their form warns them first.
- A manager can mark a repair planned, under way or fixed, with a note of up to 500 characters. That never changes a score. Members who rated it before it was fixed are asked to look again, until they next save.
- If a member's response or the list of features changes while they're editing, their first Save is stopped so that they can look again. A feature that has gone leaves their form, and its points come back.
- On the chart, features with the same figures share a dot, an unrated one has none, and a name is left off if there's no room for it.
- A new club is called "Our club", and anyone can join it. Making it invitation only also stops anyone who is partway through joining.
