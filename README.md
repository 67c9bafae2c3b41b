# What to Fix First

A feedback page for a gym or a club. The manager lists its features. Each member rates the ones they use from 1 to 5, and spends twenty points on what matters to them. A feature's score is each member's points times how far their rating falls short of 5, added up. Everyone sees a live repair list, and a chart that separates real problems from loud but minor gripes. When the manager marks something fixed, those who rated it are asked to look again. A new round asks everyone afresh, and shows whether a repair helped.

    ADMIN_EMAIL=you@example.com ADMIN_PASSWORD=a-long-password stet run --watch

Open http://127.0.0.1:8081, sign in as that manager, and list some features. Members join with a mailed code, which `stet run` prints. A built server prints it if you set SMTP=log. Managers can make more managers, and can demote or disable each other. `stet test` runs the tests, and `stet prove` the proofs. You need Node 22.15 or later.

NOTES.md has the rules. To read the code, start with src/response.stet, src/state.stet and src/tally.stet. The page is in site/.

## Rounds
Exactly one round is open, and the live figures count only the responses that were saved in it. Once it has a response, a manager can choose "Start a new round" on the Rounds screen. That closes it for good and opens the next, with the same features and news.

- A closed round keeps its results as they stood, and anyone who is signed in can read them from the Rounds screen.
- Members are asked to respond again. Their form has their last answers, which count only once they save it. So people who have left drop out.
- Turnout varies, so each rated feature shows its score per response, against the round before: "15.0 per response, down from 31.0". Lower is better. A feature's own page has its history.

## Reminders
Starting a round sends no mail. On the People screen, a manager can choose "Remind" in any active person's row, or "Remind everyone", which covers the whole club whatever the table shows. Each person gets a mail of their own, such as "Our club: have your say in Round 2". It links to the response form, and they sign in as usual.

- Nobody is reminded twice in a round. Their row reads "Reminded", for every manager, until the next one starts.
- Someone who has responded in the open round gets no mail. Their row reads "Reminded" all the same, since managers aren't shown who has responded.
- Reminding is refused if the site isn't set up to send mail, or there's no current feature to rate.
- If the relay is down, the mail waits for it, even through a restart. It's dropped if its person responds or is disabled meanwhile, or if the round closes.
- If the server or the relay fails just as a mail is handed over, it isn't sent again, since a lost reminder is better than a second copy. The rest then wait a minute, even through a restart, and go by themselves. So **a fault of under a minute loses ten reminders at most,** and a longer one can lose as many again each minute. Their rows still read "Reminded", and only the server's log tells of it.

## What a manager should know
- **A round with one response shows that whole response,** though not whose it is. Once the round has closed it stays on show, even if that member withdraws. So wait for more before you start another.
- A feature that has ratings in a closed round can never be renamed or deleted, only retired.
- You can retire any feature that has ratings, even the top one. Members who save while it's retired lose their rating and points for it, so it may come back with a lower score. A feature with no ratings offers "Delete" instead.
- Ratings stay when you edit a description, so don't change what it means.
- Each account has one response, including yours. The app can't tell who is behind an address, so someone with several addresses has several says. Making the club invitation only leaves that up to the managers.
- A disabled member's response keeps counting until its round closes, and they can't sign in to change or withdraw it.
- Only people who have signed in see the totals, but those change with each save. Someone who watches them could work out what a member said, so don't promise secrecy.
- Whoever can read the relay's log or the sender's mailbox can see who was mailed a reminder, and so work out who had responded.
- An invitation's link lasts a week, and its row goes on reading "Invited" after that. Inviting that person again sends a new link and sets their role afresh, so choose it again if they're to be a manager.
- When you disable or demote a manager, each invitation that they last gave the role of manager becomes an invitation to be a member. Someone who has already accepted stays a manager, so look over the People screen.
- Go by the score for what to fix first. A label only names a quarter of the chart, by the plain average, so a Real problem can score 0, and a Minor gripe can top the list.

## How sure it is
**Proved of every change,** including any that's added later (src/state.stet):
- No account can add, change or remove another's response, and nor can a manager's.
- Only a manager can change the features, the settings or someone else's name.
- A feature that's rated in a saved response or a closed round can't be renamed or deleted. A new response rates only features that are listed and not retired. So no change leaves an answer without its feature.
- Only a manager can close a round, and only the open one. It's saved with exactly the results that it had at that moment, and is never changed or removed afterwards.
- A response is saved only in the open round, and starting a round changes no response.
- Only a manager can mark someone as reminded, and only if their account is active. The mark is for the open round, and stays until that closes.

**Proved of responses** (src/responses.stet, src/sheet.stet and src/response.stet):
- Every response spends exactly twenty points, has ratings from 1 to 5, and rates nothing twice.
- A save from an up-to-date form is accepted exactly when it follows the rules. It has to be for the open round, and spend twenty points, all on features that it rates. Each of those has to be current, rated once, and under its present name.
- What's then stored is just the ratings and points that were sent, so nothing of the old response is left.
- Withdrawing removes your response. It's refused only if you've saved again since your page showed it.
- Your form is sent just the current features, under their names, with your own saved answers and when and in which round you saved them. It's also sent each retired feature that you rated.

**Proved of the live results,** from the saved rows to what the server returns (src/results.stet, src/tally.stet and src/ranking.stet):
- Each current feature is on the list once, and each retired one is below it once, with its own figures.
- Those figures count each response of the open round once, and no other. That covers the score, the points, the number of raters, the total of their ratings, the complaints, and each row of the feature's table. The rows add up to the totals.
- Higher scores come first, equal scores share a place, and each label is the one that NOTES.md gives.
- A feature's own page gets the same figures, place and label.
- One response adds from 0 to 80 to a score. A feature with no points scores 0 however many complain, and a minor gripe always has fewer points than a real problem.
- A feature's figures are the same whichever member gave which response.

**Proved of a manager's work** (src/features.stet and src/rounds.stet):
- The server lets a manager retire or bring back any feature, and delete any unrated one, unless it has changed since they saw it. The Features screen offers "Retire" only once a feature has a rating.
- Retiring a feature or posting news changes no response.
- Starting a round works exactly when the one to be closed is still open and has a response. It changes no feature, and the next round opens with no responses.
- A closed round's page is sent the results that were saved.

**Proved of reminders** (src/reminders.stet and src/reminder_mail.stet):
- On a site that can send mail, "Remind" is accepted exactly when the account is active and there's a feature to rate. It marks that person as reminded, and nobody else. That a mail then goes is only tested.
- Reminding one person or everyone changes no response and no result.
- Reminding someone again in the same round queues no mail.
- A check just before sending refuses a mail if sending is paused or its round has closed, or if its person isn't active, or has responded or been mailed in that round. It passes any other, and notes it as mailed. That the sender obeys this check, and clears the note only if the relay didn't take the mail, is only tested.
- A pause is set to last at least a minute. That each mail in doubt starts one, and so the limit of ten, is only tested.

**Proved of the page** (site/src/per_response.stet): a score per response is rounded to the nearest tenth, with halves rounded up. Choosing the figures to divide, and writing and comparing the answer, are only tested.

**Where the proofs stop:**
- They trust Stet to store the data, to say who is calling, to hand over what a form sent, and to spot a form that's out of date.
- They cover the server's functions, for calls that return. They don't cover the network, what the page shows or sends, or a call that crashes, as when a sum overflows. Only the check that a response counts is proved never to crash.
- They're about accounts and saved rows. They don't stop one person having several accounts, or a manager swaying the list by retiring features or choosing who may sign in.
- The rules on changes say nothing of rows that another release saved, or that an upgrade converts.

**Checked at run time:** a response that's loaded spends twenty points and rates nothing twice. Ratings, points and any text that's saved are within their limits. No two features have the same name. Whoever makes an invitee a manager is recorded, and that record always names someone who is still an active manager.

**Only tested:**
- Saving through lost replies, races and crashes, and starting a round through races and crashes. src/routes.tests also compares the whole server with a plain model, on generated actions.
- That a request which is made again after an outage is carried out, and that success is reported only while it holds (src/lost_replies.tests).
- That "Remind everyone" reaches every active person, what a reminder says and who it's addressed to, refusing without mail settings, and sending through races, outages and crashes.
- The list of rounds, a feature's page in a closed round, its history, and which earlier score it's compared with. Also that responses from before there were rounds open in Round 1.
- No reply or refusal says who responded in any round, who said what, or which ratings go together, beyond what the totals show. That includes reminding. Visitors see no results. The compiler limits which functions can open a saved response, which exports can add them up, and which task can ask who has responded. Responses aren't anonymous to whoever runs the server.
- Adding, rewording and ordering features, and what news is saved. The form and tied features follow the manager's order.
- That a removed manager's invitations lose their role. src/invitations.tests compares the roles with a plain model, and opens clubs that the release before saved.
- The rest of accounts and invitations, and closing the club to newcomers. The compiler refuses the library's calls for setting someone else's password or address.
- That a save stays cheap while a crowd watches the results, and after fifty rounds (test/crowd.mjs).
- Stopping a Save once if the features or the member's saved answers have changed since they typed, even after a reload (src/stopped_save.tests), or if the round changes while the form is open.
- Everything else on the page. That includes the averages, which it works out from the proved totals, and that one reads 3.5 or more just when its feature is liked. It also includes the chart, the purse, fitting a phone, the warning before a save drops a rating, and asking members to look or respond again.

## Stet's parts
The page uses the starter's look, data_table, sortable, icons, dialog, menus, toasts and tooltips. The repair list and the response form aren't data tables, since neither should be sorted or paged: one is a ranking, and the other a form. The rounds are a plain list of links, as the retired features are. Stet has no chart, so that's plain SVG.

## Putting it online
Stet's pages are experimental.

For a hosting service, run `stet release --verify --target x86_64-linux-gnu` and then `stet deploy docker`, which adds a Dockerfile and out/backup. Ship everything in out/, and give it these settings. `stet doc DEPLOY BACKUPS` has the rest.
- HOST=0.0.0.0 serves other machines, and PORT is 8080 by default. HOSTS lists the names that people call it by, separated by commas, such as notes.example.com or a router's nas.lan or nas.fritz.box. The server refuses any other, apart from an address or a local name such as localhost.
- STET_BEHIND_PROXY=https says that a proxy in front of it handles TLS. With no proxy, as on a local network, set it to `none`. Passwords and cookies then travel unencrypted.
- DATA is the folder that it saves in, which has to be on a disk that lasts. After the first start, set DATA_THERE=1, so that it won't start empty if that disk is missing. Back it up with `out/backup --from FOLDER --to NEW_FOLDER`, and never with cp.
- ADMIN_EMAIL and ADMIN_PASSWORD add a manager. Use an address that's yours, since its mail can reset the password. If no manager can sign in, a new address adds another.
- SMTP is the mail relay's HOST:PORT, and SMTP_LOGIN is user:password@HOST if it needs a login. MAIL_FROM is the sender's address, and SITE_URL is where a mail's links lead.

Take a backup before you upgrade, since an earlier release refuses what this one saves. Responses from before there were rounds belong to Round 1.

If you upgrade from a release that didn't record who invited a manager, look over the invited managers on the People screen. If the club has a disabled manager, they'll have become invited members. But the app can't tell if one was invited by a manager who had already been demoted.
