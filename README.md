# What to Fix First

A feedback page for a gym or a club. The manager lists its features. Each member rates the ones they use from 1 to 5, and spends twenty points on what matters to them. A feature's score is each member's points times how far their rating falls short of 5, added up. Everyone sees a live repair list, and a chart that separates real problems from loud but minor gripes. When the manager marks something fixed, those who rated it are asked to look again.

    ADMIN_EMAIL=you@example.com ADMIN_PASSWORD=a-long-password stet run --watch

Open http://127.0.0.1:8081, sign in as that manager, and list some features. Members join with a mailed code, which `stet run` prints. A built server prints it if you set SMTP=log. Managers can make more managers, and can demote or disable each other. `stet test` runs the tests, and `stet prove` the proofs. You need Node 22.15 or later.

NOTES.md has the rules and the open questions. To read the code, start with src/response.stet, src/state.stet and src/tally.stet. The page is in site/.

## How sure it is
**Proved,** trusting Stet's store and sign-in:
- No call can add, change or remove someone else's response, even a manager's.
- Only a manager can change the features or the settings.
- A feature that's found to have a rating can't be renamed or deleted, and a new response rates only features that are found to be current. Those two lookups are only tested.
- The check on a filled-in form passes exactly when its answers spend twenty points, no points are on an unrated feature, and no repeat is found. Reading the answers off the form and finding repeats are only tested.
- A feature's score and points are the right sums of the responses that are counted. One response adds from 0 to 80 to a score, and a feature with no points scores 0 however many complain.
- Ranking loses no feature, puts higher scores first, and gives equal scores the same place.

**Checked whenever a response is made or loaded:** it spends twenty points, and rates nothing twice.

**Only tested:**
- A new response replaces the old one completely, also through lost replies, races and crashes.
- Every saved response is counted, and the list, the averages, the labels and the chart match answers worked out by hand.
- No reply says whose a response is, and visitors see no results. The compiler limits which functions can open a saved response. Responses aren't anonymous to whoever runs the server.
- Accounts, invitations and everything on the page.

## Stet's parts
The page uses the starter's look, data_table, sortable, icons, dialog, menus, toasts and tooltips. The repair list and the response form aren't data tables, since neither should be sorted or paged: one is a ranking, and the other a form. Stet has no chart, so that's plain SVG.

## Putting it online
Stet's pages are experimental.

For a hosting service, run `stet release --verify --target x86_64-linux-gnu` and then `stet deploy docker`, which adds a Dockerfile and out/backup. Ship everything in out/, and give it these settings. `stet doc DEPLOY BACKUPS` has the rest.
- HOST=0.0.0.0 serves other machines, and PORT is 8080 by default. HOSTS lists the names that people call it by, separated by commas, such as notes.example.com or a router's nas.lan or nas.fritz.box. The server refuses any other, apart from an address or a local name such as localhost.
- STET_BEHIND_PROXY=https says that a proxy in front of it handles TLS. With no proxy, as on a local network, set it to `none`. Passwords and cookies then travel unencrypted.
- DATA is the folder that it saves in, which has to be on a disk that lasts. After the first start, set DATA_THERE=1, so that it won't start empty if that disk is missing. Back it up with `out/backup --from FOLDER --to NEW_FOLDER`, and never with cp.
- ADMIN_EMAIL and ADMIN_PASSWORD add a manager. Use an address that's yours, since its mail can reset the password. If no manager can sign in, a new address adds another.
- SMTP is the mail relay's HOST:PORT, and SMTP_LOGIN is user:password@HOST if it needs a login. MAIL_FROM is the sender's address, and SITE_URL is where a mail's links lead.
