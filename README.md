# Ons and Offs

Ons and Offs is a web app for passenger surveys on trams. A counter rides a line, records how many people get on and off at each stop, and hands that in as a sheet. Counters miss people, so a sheet may say that fewer than zero were aboard, or that some never got off. The app notices this, and proposes a small repair beside the counter's own figures. A planner accepts the repair or returns the sheet, and sees the busiest stretch across the accepted trips.

NOTES.md has the rules, and AGENTS.md shows a programmer around the code.

## Hand in a count and accept its repair
You need Stet and Node 22.15 or later, but no mail server. You'll play two people, since nobody reviews their own sheet.

1. Start the app, and wait until it prints `ready 8080`.

       ADMIN_EMAIL=you@example.com ADMIN_PASSWORD=a-long-password stet run

2. Open http://127.0.0.1:8080, and sign in with that email and password. You're the admin, who is also a planner.
3. Press **Add your first line**. Name it Green, give it room for 40, list the stops A, B and C, one to a row, and press **Save**.
4. Under **People**, enter the name Cy and the email cy@example.com, and press **Invite**.
5. The terminal prints the invitation, with a link like `http://127.0.0.1:8080/reset#…`. Copy that without its quotes, and open it in a private window, so that you stay signed in as the admin.
6. There, choose a password of at least 8 characters, press **Set password** and then **Sign in with it**, and sign in as cy@example.com.
7. Press **Count a trip**, and then **To C**. Enter the time 08:00, 2 on at A, 5 off at B and 1 off at C, and press **Hand in**. Six people got off and only two got on, so Cy must have missed four.
8. In the admin's window, open **Sheets** and then Cy's sheet. It proposes 4 missed boardings at B, which is where the load first goes below zero. Press **Accept**.
9. Open **Report**. The busiest stretch is A → B, with an average load of 2.0.

A *crew* can share one tram's doors, and each of them hands in a *part*. To try that, hand in two sheets for one time, with **People counting** set to 2 and a different **Your part** on each. The parts are added up, repaired and accepted as one trip.

A trip that gives no cause for doubt is *routine*, and the Waiting tab has a button that accepts a page of those at once. To try that, hand in some sheets that add up.

## What's proved and what's only tested
Run `stet prove --thorough` for the proofs, and then `stet test --thorough --scripts` for the tests.

### Proved, for every input
- **A repair makes the trip possible.** The repaired trip never carries fewer than zero people, and ends empty. It gets the fewest boardings that can do that, where the load first fails.
- **The counter's figures are kept.** They're saved as they were sent, and no version or decision is ever changed or removed. Only its counter can correct or withdraw a sheet, and not while it's accepted.
- **A press on an out-of-date sheet is refused.** The server refuses Accept, Return and Withdraw if the sheet has changed since the page showed it. It refuses a correction whose form has missed newer figures, a return or a withdrawal.
- **Only a planner reviews a sheet, and never their own.** Only a waiting sheet is accepted, and its trip gets the proposed repair.
- **A crew's Accept covers one sheet for each part, all together.** Returning an accepted part makes the others wait again. A planner who counted a part can do neither.
- **The list's button only accepts routine trips.** It never takes one with a note, a rival count, nobody counted or a past return.
- **The report adds up just the accepted trips that its filters cover,** with their repairs, and names the right stretches as the busiest.
- **Only a sheet's counter and planners can read it,** and only planners can read a crew's sums and repair.
- **Only a planner changes a line,** and its number of stops never changes.
- **Nobody can join by themselves** while joining is closed.

The proofs end at the server, and take the page's word for what it showed. They don't cover a call that panics or runs out of memory, and they assume that Stet's store and accounts work as documented.

### Checked on every change, but not proved
The server refuses any change that would count a trip twice, split an accepted crew, give it the wrong sums or alter its acceptance. The same goes for one that would move a stop's earlier name, give two lines one title, or let a counter rename someone else. It also won't start on saved sheets that don't fit their lines, or whose accepted trips are impossible. The report's proof relies on these checks.

### Only tested
- Everything on the page is only tested. That includes its figures and charts, the date that a count gets, merging corrections from two devices, and stopping a press when figures were swapped on the screen.
- So are the list of sheets, which sheet is next to review, and that the list's button misses no routine trip.
- So are which trips the download has, and how it writes them.
- So are signing in, invitations and roles, and that a counter can't tell what other sheets exist.
- So are races, crashes, memory use, and opening surveys and unfinished work from earlier releases.

A few tests of layout and the mouse need a real browser. They say `browser_only`, and only run with `stet test --browser`.

## Limits
- A line has 2 to 200 stops, a figure is from 0 to 2,000, a crew has up to 8 people, and a sheet has up to 100 versions.
- The app knows a trip by its line, direction, date and minute. So one tram can be accepted twice if a sheet has the wrong date or time.
- It can't tell that a reworded name is the same stop, so A, B, C can become A, C Street, B Street. Figures stay at their positions, and are then shown under the wrong names.
- The largest survey that has been tried is 160,000 sheets of 200 stops, by slow/large_list.py, which is run by hand. On our machine the list took about 0.3 s and the report 0.3 to 0.7 s, and sorting crews' parts by repair took up to 1 s. They read every sheet, so they slow down in proportion.
- A planner's sheet opens 0.05 s more slowly for each 20,000 incomplete trips that are waiting. A part that had been handed in 30,000 times took 3 s.
- A page of routine trips is accepted in one change, which can write 64 MiB. The largest page, of 1,000 crews of 8, takes 0.8 s. But each sheet's whole history is saved again, so with 100 long versions of every part, 15 such crews went through and 20 were refused. Nothing is saved then, and a smaller page works.
- Stet's store takes 100,000 changes a day from one account, and refuses any more until some are a day old.
- Stet's pages are experimental, and `stet doc KNOWN.pages` lists their known bugs.

## Putting it online
For a hosting service, run `stet release --verify --target x86_64-linux-gnu` and then `stet deploy docker`, which adds a Dockerfile and out/backup. Ship everything in out/, and give it these settings. `stet doc DEPLOY BACKUPS` has the rest.
- HOST=0.0.0.0 serves other machines, and PORT is 8080 by default. HOSTS lists the names that people call it by, separated by commas, such as notes.example.com or a router's nas.lan or nas.fritz.box. The server refuses any other, apart from an address or a local name such as localhost.
- STET_BEHIND_PROXY=https says that a proxy in front of it handles TLS. With no proxy, as on a local network, set it to `none`. Passwords and cookies then travel unencrypted.
- DATA is the folder that it saves in, which has to be on a disk that lasts. After the first start, set DATA_THERE=1, so that it won't start empty if that disk is missing. Back it up with `out/backup --from FOLDER --to NEW_FOLDER`, and never with cp.
- ADMIN_EMAIL and ADMIN_PASSWORD add an admin. Use an address that's yours, since its mail can reset the password. If no admin can sign in, a new address adds another.
- SMTP is the mail relay's HOST:PORT, and SMTP_LOGIN is user:password@HOST if it needs a login. MAIL_FROM is the sender's address, and SITE_URL is where a mail's links lead. Invitations go by mail, so set these before you invite anyone.

### Who gets an account
Planners invite counters on the People screen, and an admin can also invite or make planners. Admins can demote or disable each other. A server that has never been given ADMIN_EMAIL starts, but has nobody to do the inviting.

To let people join by themselves as counters, set `anyone_may_join` to true in share/joining.stet, and remove the test in src/joining.tests that expects it to be closed. **Anyone who can reach the server can then join, see the lines and hand in any number of sheets.** There's no quota and no sheet is ever removed, so a stranger could bury the real sheets, or fill the server's memory and disk. Such accounts keep working once joining is closed, so look through People for strangers.

### Upgrading an older release
Take a backup first, since a release from before there were crews won't start once a part has been handed in. An open page from before crews has to be reloaded before it can hand in or review, and one from before corrections were merged figure by figure has to be before it can correct. A correction that such a page left unfinished is put back if the sheet has only one version, and is otherwise listed for its counter to copy.

## Stet's parts
The page uses Stet's look, data tables, tabs, dialogs, toasts, drafts and icons. Stet has no part for charts, so they're SVG. Four parts that might have fitted are left out.
- The counting form doesn't use the data table's grid, since a counter needs large tally buttons and a draft that's kept on the phone.
- The list's confirmation doesn't use the data table, since its trips are only read, and a card for each would be too long on a phone.
- A line's stops don't use sortable, since they're pasted in once and never reordered.
- A correction doesn't use the diff view, since that compares text, and "On at Market: 1 → 4" is plainer.
