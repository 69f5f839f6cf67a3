# Ons and Offs

Passenger counters hand in stop-by-stop tram counts. The app draws the load along each trip, notices when it goes below zero or doesn't end there, and proposes a small repair beside the counter's own figures. A planner accepts the repair or returns the sheet, and sees the busiest stretch across accepted trips. NOTES.md has the rules, and the questions that the brief left open.

## Starting it
    ADMIN_EMAIL=you@example.com ADMIN_PASSWORD=a-long-password stet run --watch

That needs Node 22.15 or later. Open http://127.0.0.1:8081, sign in as the admin, and add a line. Then create an account in a private window, with the code that the server prints, and count a trip. It takes two people, since nobody reviews their own sheet. The server also starts with no settings, but then nobody is in charge.

Whoever joins is a counter, and an admin makes planners on the People screen. Admins can demote or disable each other. No sheet is ever deleted, so if strangers can reach your server, set `anyone_may_join` to false in share/joining.stet and invite your counters.

## What's proved
| For every input | Where |
|-|-|
| A repaired trip never carries fewer than zero people and ends empty. No other way of adding people takes fewer boardings. They go where the load first fails, and counts that add up are left alone. | share/repair.stet |
| A new sheet is saved with the figures that were handed in, and no mutation can change or remove an earlier version or decision. Only a sheet's counter adds figures to it. | src/sheets.stet, `State.rules` |
| New figures get a new version number, and Accept only succeeds if it names the latest. The repair that it saves is the proposed one. | src/sheets.stet, src/reviews.stet |
| Only a planner other than its counter accepts or returns a sheet, and only a planner changes a line. | `State.rules` |
| The one function through which a query can look inside a sheet opens it just for its counter and for planners. | src/access.stet, src/main.stet |
| Given a route's trips, each stretch's total is the sum of their repaired loads, and the busiest are just those with the highest total. | src/crowding.stet |

The proofs assume that Stet's store and accounts work as documented.

## What's only tested
- That a permitted call succeeds, and what each refusal says.
- Reading a sheet's status from its history, and telling a renamed stop from a moved one. The rules that an accepted sheet is locked and that stops don't move are proved for every mutation, but they share those two functions with the code.
- That no trip is counted twice, which a unique index checks on every change.
- Choosing the report's trips, ranking its routes, its other figures, and the download.
- That a counter can't tell what other sheets exist.
- All of the page, including that it sends the version that it showed. Scenes read back its figures and charts, and try stale screens, races, lost replies and crashes.

Run `stet prove --thorough`, and then `stet test --thorough --scripts`. With `TRIPS=20000`, test/large_survey.py found that the report and the list each took 0.05 s on our machine. Both read every sheet, so they slow down in proportion.

## Finding your way
share/ has the arithmetic that both sides use, so start at share/repair.stet. src/ is the server, with its data and rules in state.stet, and who may do what in access.stet. site/ is the page. After changing a saved type, run `stet accept`.

The page uses Stet's look, data tables, tabs, dialogs, toasts, drafts and icons. It leaves out three parts that might have fitted:
- **The data table's grid,** for the counting form, since a counter needs large tally buttons and a draft that's kept on the phone.
- **Sortable,** for a line's stops, since they're pasted in once and never reordered.
- **The diff view,** for corrections, since it compares text, and "On at Market: 1 → 4" is plainer.

Stet has no part for charts, so they're SVG.

## Putting it online
Stet's pages are experimental, and `stet doc KNOWN.pages` lists their known bugs.

For a hosting service, run `stet release --verify --target x86_64-linux-gnu` and then `stet deploy docker`, which adds a Dockerfile and out/backup. Ship everything in out/, and give it these settings. `stet doc DEPLOY BACKUPS` has the rest.
- HOST=0.0.0.0 serves other machines, and PORT is 8080 by default. HOSTS lists the names that people call it by, separated by commas, such as notes.example.com or a router's nas.lan or nas.fritz.box. The server refuses any other, apart from an address or a local name such as localhost.
- STET_BEHIND_PROXY=https says that a proxy in front of it handles TLS. With no proxy, as on a local network, set it to `none`. Passwords and cookies then travel unencrypted.
- DATA is the folder that it saves in, which has to be on a disk that lasts. After the first start, set DATA_THERE=1, so that it won't start empty if that disk is missing. Back it up with `out/backup --from FOLDER --to NEW_FOLDER`, and never with cp.
- ADMIN_EMAIL and ADMIN_PASSWORD add an admin. Use an address that's yours, since its mail can reset the password. If no admin can sign in, a new address adds another.
- SMTP is the mail relay's HOST:PORT, and SMTP_LOGIN is user:password@HOST if it needs a login. MAIL_FROM is the sender's address, and SITE_URL is where a mail's links lead.
