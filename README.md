# What to Fix First

This web app tells a gym or a club what to repair first. A manager lists the club's features. Each member rates the ones they use from 1 to 5, and spends twenty points on those that matter to them. Everyone then sees a live repair list, and a chart that separates real problems from loud but minor gripes.

## Try it
You need Stet, and Node 22.15 or later. Start the server in this folder:

    ADMIN_EMAIL=you@example.com ADMIN_PASSWORD=a-long-password stet run --watch

1. Once it prints "Open http://127.0.0.1:8081", go there and sign in with that address and password. You're the manager.
2. Choose "List your features", and pick Showers, Parking and Music from the common ones.
3. Choose "Respond", enter the answers under "You" below, and choose "Save response".
4. Open the same address in a private window, choose "Create an account", and join as Ann, with ann@example.com and a password. No mail is sent, so copy her code from the terminal, under "Your code to join".
5. Choose "Respond" there too, and save Ann's answers.

| Feature | You | Ann |
|-|-|-|
| Showers | Rating 1, with 12 points | Rating 2, with 10 points |
| Parking | Rating 3, with 8 points | Rating 4, with 9 points |
| Music | Rating 1, with 0 points | Rating 2, with 1 point |

A feature's score is each member's points times how far their rating falls short of 5, added up. So both windows now show this repair list:

| Place | Feature | Score | Points | Average rating | Label |
|-|-|-|-|-|-|
| 1 | Showers | 12 × 4 + 10 × 3 = **78** | 22 | 1.5 | Real problem |
| 2 | Parking | 8 × 2 + 9 × 1 = **25** | 17 | 3.5 | Valued |
| 3 | Music | 0 × 4 + 1 × 3 = **3** | 1 | 1.5 | Minor gripe |

The music is rated as badly as the showers, but it comes last, since hardly a point was spent on it. The club is saved in the folder data, so stop the server and delete that to start again.

## Running a club
**Managers** can invite people and make more managers, and can demote or disable each other. When one marks a feature as fixed, those who rated it are asked to look again.

**A new round** asks everyone afresh, and shows whether a repair helped. Once the open round has a response, a manager can choose "Start a new round" on the Rounds screen, where everyone can read the closed rounds' results. The features and their news carry over. A member's form has their last answers, but those count only once they save it, so people who have left drop out. Turnout varies, so each rated feature also shows its score per response, as in "15.0 per response, down from 31.0". Lower is better.

**Reminders** are sent from the People screen, since starting a round sends no mail. "Remind" mails one active person a link to the form, and "Remind everyone" covers the whole club, whatever the table shows. Both are refused if the site can't send mail, or there's no feature to rate. Nobody is reminded twice in a round, and their row reads "Reminded" until the next. Someone who has responded gets no mail, but their row reads the same, so that it doesn't give them away. If the relay is down, the mail waits for it, even through a restart.

## What a manager should know
- **A round with one response shows that whole response,** though not whose it is. Once the round has closed it stays on show, even if that member withdraws. So wait for more before you start another.
- Only people who have signed in see the totals, but those change with each save. Someone who watches them could work out what a member said, so don't promise secrecy.
- Go by the score for what to fix first. A label only names a quarter of the chart, by the plain average, so a Real problem can score 0, and a Minor gripe can top the list.
- A feature that has ratings in a closed round can never be renamed or deleted, only retired.
- You can retire any feature that has ratings, even the top one. Members who save while it's retired lose their rating and points for it, so it may come back with a lower score. A feature with no ratings offers "Delete" instead.
- You can edit any description, but its ratings stay, so don't change what it means.
- Each account has one response, including yours. The app can't tell who is behind an address, so someone with several addresses has several says. Making the club invitation only leaves that up to the managers.
- A disabled member's response keeps counting until its round closes, and they can't sign in to change or withdraw it.
- An invitation's link lasts a week, and its row goes on reading "Invited" after that. Inviting that person again sends a new link and sets their role afresh, so choose it again if they're to be a manager.
- When you disable or demote a manager, each invitation that they last gave the role of manager becomes an invitation to be a member. Someone who has already accepted stays a manager, so look over the People screen.
- If the server or the relay fails just as a reminder is handed over, it isn't sent again, since a lost one is better than a second copy. The rest wait a minute, even through a restart, and go by themselves. So **a fault of under a minute loses ten reminders at most,** and a longer one can lose as many again each minute. Their rows still read "Reminded", and only the server's log tells of it.
- Whoever can read the relay's log or the sender's mailbox can see who was mailed a reminder, and so work out who had responded.

## How sure it is
A proof covers every input, and a test covers only the cases that it tries. It's **proved** that a response is saved only if it spends exactly twenty points, that no account can change another's response, that the server's scores and places follow from the saved responses, and that a closed round never changes. It's **only tested** that the page shows those figures correctly, that nobody is shown who said what, that signing in and mail work, and that saving survives crashes and lost replies. Nothing stops one person having several accounts, or a manager swaying the list by retiring features or choosing who may sign in. Responses aren't anonymous to whoever runs the server.

### What's proved
These hold for **every change** to the saved data, including any that's added later (src/state.stet):
- No account can add, change or remove another's response. Only a manager can change the features, the settings or someone else's name.
- A new response is in the open round, and rates only current features. A rated feature can't be renamed or deleted, so no answer is left without its feature.
- Only a manager can close a round, and only the open one. That changes no response, and saves exactly the results of that moment, which never change afterwards.
- Only a manager can mark someone as reminded, and only if their account is active. The mark stays until its round closes.

These hold for **responses** (src/responses.stet):
- A save from an up-to-date form is accepted exactly when it's for the open round and spends twenty points, all on features that it rates. Each of those has to be current, rated once from 1 to 5, and under its present name. Just what was sent is stored.
- Withdrawing removes your response, unless you've saved again since your page showed it.
- Your form is sent just the current features and any retired ones that you rated, with your own answers and when you saved them.

These hold for **the live results** that the server returns (src/results.stet):
- Each feature appears once, and its score, totals and table count each response of the open round once, and no other. It makes no difference which member gave which response.
- Higher scores come first, equal scores share a place, and each label is the one that NOTES.md gives. A feature's own page gets the same figures, place and label.
- One response adds from 0 to 80 to a score. A feature with no points scores 0, and a minor gripe has fewer points than a real problem.

These hold for **a manager's work** (src/features.stet, src/rounds.stet, src/reminders.stet and src/reminder_mail.stet):
- The server lets a manager retire or bring back any feature, and delete any unrated one, unless it has changed since they saw it. Retiring and posting news change no response, and reminding changes no response or result.
- Starting a round works exactly when the one to be closed is still open and has a response. The next has the same features and no responses, and the closed one's page is sent the results that were saved.
- On a site that can send mail, "Remind" is accepted exactly when the account is active and there's a feature to rate. It marks just that person, and a repeat in the same round queues no mail.
- A check just before sending passes a mail exactly when sending isn't paused, its round is open, and its person is active and has neither responded nor been mailed in that round. It then notes it as mailed. A pause is set for at least a minute.

On the page, it's proved only that a score per response is rounded to the nearest tenth, with halves rounded up.

### Where the proofs stop
- They trust Stet to store the data, to say who is calling, to hand over what a form sent, and to spot a form that's out of date.
- They don't cover the network, what the page shows or sends, or a call that crashes, as when a sum overflows. Only the check that a response counts is proved never to crash.
- The rules on changes say nothing of rows that another release saved, or that an upgrade converts.

Some rules are checked as the server runs instead. A response that's loaded spends twenty points and rates nothing twice. Ratings, points and saved text are within their limits, and no two features share a name. Whoever makes an invitee a manager is recorded, and that record always names an active manager.

### What's only tested
- Tests check that no reply or refusal says who responded or who said what, beyond what the totals show, and that visitors see no results. The compiler helps, by limiting which functions can open a response, add them up, or ask who has responded.
- They save responses and start rounds through races and crashes, ask again after lost replies, and compare the whole server with a plain model.
- They check what a reminder says and whom it reaches, that "Remind everyone" covers every active person, and that reminding is refused without mail settings. They also check that the sender obeys the proved check, clears its note only if the relay didn't take the mail, and pauses after each doubt, which gives the limit of ten.
- They cover accounts, invitations and their roles, closing the club to newcomers, and adding, rewording and ordering features and their news. The compiler refuses the library's calls for setting someone else's password or address.
- They cover the list of rounds, a feature's history and its page in a closed round, and which scores are divided and compared. They open clubs that were saved before there were rounds, and before it was recorded who invited a manager.
- They cover the rest of the page, including the averages, the chart, the purse, the warnings, fitting a phone, stopping a Save, and reporting success only while it holds.
- test/crowd.mjs checks that a save stays cheap while a crowd watches the results, and after fifty rounds.

## Putting it online
Stet's pages are experimental.

For a hosting service, run `stet release --verify --target x86_64-linux-gnu` and then `stet deploy docker`, which adds a Dockerfile and out/backup. Ship everything in out/, and give it these settings. `stet doc DEPLOY BACKUPS` has the rest.
- HOST=0.0.0.0 serves other machines, and PORT is 8080 by default. HOSTS lists the names that members call it by, separated by commas, such as feedback.gym.example. The server refuses any other, apart from an address or a local name such as localhost.
- STET_BEHIND_PROXY=https says that a proxy in front of it handles TLS. With no proxy, as on a local network, set it to `none`. Passwords and cookies then travel unencrypted.
- DATA is the folder that it saves in, which has to be on a disk that lasts. After the first start, set DATA_THERE=1, so that it won't start empty if that disk is missing. Back it up with `out/backup --from FOLDER --to NEW_FOLDER`, and never with cp.
- ADMIN_EMAIL and ADMIN_PASSWORD add a manager. Use an address that's yours, since its mail can reset the password. If no manager can sign in, a new address adds another.
- SMTP is the mail relay's HOST:PORT, or `log` to print each mail instead. SMTP_LOGIN is user:password@HOST if the relay needs a login. MAIL_FROM is the sender's address, and SITE_URL is where a mail's links lead.

Take a backup before you upgrade, since an earlier release may refuse what a later one saves. Responses from before there were rounds belong to Round 1.

If you upgrade from a release that didn't record who invited a manager, look over the invited managers on the People screen. If the club has a disabled manager, they'll have become invited members. But a manager who had been demoted, or enabled again, left no trace, so then they keep their role.

## Working on it
`stet test` runs the tests, and `stet prove` the proofs. NOTES.md has the rules, and AGENTS.md says where the code and its tests are.

The page uses Stet's look, data_table, sortable, icons, dialog, menus, toasts and tooltips. The repair list and the response form aren't data tables, since neither should be sorted or paged. The rounds and the retired features are plain lists of links. Stet has no chart, so that's plain SVG.
