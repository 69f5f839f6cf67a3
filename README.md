# Ons and Offs

Passenger counters hand in stop-by-stop tram counts. The app draws the load along each trip, notices when it goes below zero or doesn't end there, and proposes a small repair beside the counter's own figures. A planner accepts the repair or returns the sheet, and sees the busiest stretch across accepted trips. A crew of up to 8 can share one tram's doors, and their parts are added up, repaired and accepted as one trip. Routine trips can be accepted a page at a time, from the list. NOTES.md has the rules.

## First steps
You need Node 22.15 or later, and no mail server. You'll play two people, since nobody reviews their own sheet.

1. Start the app, and wait until it prints `ready 8080`.

       ADMIN_EMAIL=you@example.com ADMIN_PASSWORD=a-long-password stet run

2. Open http://127.0.0.1:8080, and sign in with that email and password. You're the admin, who is also a planner.
3. Press **Add your first line**. Name it Green, give it room for 40, list the stops A, B and C, one to a row, and press **Save**.
4. Under **People**, enter the name Cy and the email cy@example.com, and press **Invite**.
5. No mail is sent. The terminal prints it instead, with a link like `http://127.0.0.1:8080/reset#…`. Copy that without its quotes, and open it in a private window, so that you stay signed in as the admin.
6. There, choose a password of at least 8 characters, press **Set password** and then **Sign in with it**, and sign in as cy@example.com.
7. Press **Count a trip**, and then **To C**. Enter a time, 2 on at A, 5 off at B and 1 off at C, and press **Hand in**.
8. In the admin's window, open **Sheets** and then Cy's sheet. It proposes 4 missed boardings at B. Press **Accept**, and the trip is in the **Report**.

To accept several trips at once, hand in some that add up. The admin's list marks them **Routine**, and its Waiting tab has a button for them.

To try a crew, hand in two sheets for one time, with **People counting** set to 2 and a different **Your part** on each. The admin then sees both on either sheet, and one **Accept** covers them.

To work on the code, start it with `SMTP=log SITE_URL=http://127.0.0.1:8081 stet run --watch`, and open that address. Without those settings, an invitation's link opens a blank page under `--watch`.

## Who gets an account
Nobody can create their own. Planners invite counters on the People screen, and an admin can also invite or make planners. Admins can demote or disable each other. A server that has never been given ADMIN_EMAIL starts, but has nobody to do the inviting. Accounts that were made while joining was open keep working, so look through People for strangers.

To open joining, set `anyone_may_join` to true in share/joining.stet, and remove the test in src/joining.tests that expects it to be closed. **Anyone who can reach the server and has an email address can then join, under any name, see the lines, and hand in any number of sheets.** There's no quota, no sheet is ever removed, and disabling a counter leaves their sheets waiting. So a stranger could bury the real sheets, or fill the server's memory and disk until nobody can save anything. In a trial, two accounts handed in 160,000 long sheets in 75 seconds.

## What's proved
| For every input | Where |
|-|-|
| A repaired trip never carries fewer than zero people and ends empty. No other way of adding people takes fewer boardings. They go where the load first fails, and counts that add up are left alone. That goes for a crew's sums too. | share/repair.stet |
| In the rows that a sheet's table and the download are made from, each stop's counted and added people lead from the load before to the repaired load beside them. | `Repair.stops` |
| A new sheet or a correction is saved with the figures that the counter sent. New figures get a new version number, and wait for review. | src/sheets.stet |
| A correction only goes through if it gives the number of times that its sheet has been returned or withdrawn, and one that's refused saves nothing. The form is sent each of those, with its reason. That it shows them before it counts them is only tested. | src/sheets.stet, src/sheet_page.stet |
| No mutation can change or remove an earlier version or decision, or change an accepted sheet's figures. Only a sheet's counter adds figures to it or withdraws it, and no sheet grows past 100 versions. | `State.rules` |
| Only a waiting sheet is accepted, and the repair that's saved on a single sheet is the proposed one. A part never gets one of its own. Only a planner other than its counter accepts or returns a sheet. | `State.rules` |
| Accept, Return and Withdraw only act on the version and status that the caller saw, and on no sheet outside its crew. Accept refuses a trip that's already counted, from a single sheet or a crew. | src/reviews.stet, src/sheets.stet |
| A crew is accepted just when a planner who counted none of it saw the one waiting sheet for each part, as each still is. All of those are then accepted, and what's saved for them is their versions, their stop-by-stop sums and the proposed repair. | `accept_crew` in src/reviews.stet |
| Returning an accepted part reopens each of the others at the version that it had, with no reason attached. Returning any other sheet changes just that one. A planner with a part in the trip is refused. | `send_back` in src/reviews.stet |
| Handing in, correcting, withdrawing, accepting from a sheet's screen and returning aren't refused when NOTES.md allows them. | src/reviews.stet, src/sheets.stet |
| Only a planner can accept from the list. A sheet only changes that way if they named it in a trip that's routine as they confirm, saw it as it is, and didn't count it. It's then accepted once, with the proposed repair, and nothing else changes. That the routine trips which they named do get accepted is only tested. | `accept_routine` in src/reviews.stet |
| The function that finds routine trips finds no others, finds every routine single sheet, and finds none for a counter. That it finds every routine crew, and that the list marks what it finds, is only tested. | src/routine.stet |
| Each route's report is made from the repaired loads of all its accepted trips that the filters cover, and no others. A crew adds its accepted sums once, by its part 1. That goes for each stretch's total, highest load and share from repairs, for the busiest stretches, and for each time of day. | src/report.stet, src/crowding.stet, share/survey.stet |
| Routes are listed by their busiest stretch's average, and just those that tie for the highest are called the busiest. Every trip in the report is possible. | src/report.stet, src/report_spec.stet |
| Each trip that's picked for the download is an accepted sheet's latest version, with the repair that was accepted, and the figures that are read for it are that version's, or its crew's accepted sums. | src/download.stet |
| An outbound trip's stops are the line's as they're listed, and an inbound one's are those in reverse. | share/trip.stet |
| While joining is closed, a request to join fails before it can make an account or ask for a code to be mailed. | src/account.stet |
| A counter's rank is below a planner's, and a planner's below an admin's. | src/roles.stet |
| Only a planner changes a line. Its number of stops never changes, and no single edit takes a name from one position and gives it, spelled the same, to another. | `State.rules`, share/line.stet |
| The one function through which a query can look inside a sheet opens it just for its counter and for planners. A sheet's screen is sent every version's figures as they were saved, with its own line and direction, and points a counter to nobody else's sheet. A crew's sums and repair only open for planners, and a counter's screen is sent neither those nor the other parts. | src/access.stet, src/main.stet, src/sheet_page.stet |

The rules have their own definitions of a sheet's status and of a moved stop, and the code's are proved equal to them.

### Where the proofs stop
- **Stops can be reordered if they're reworded too.** A, B, C can become A, C Street, B Street. Sheets keep their figures by position, so those are then shown under the wrong names.
- **A line's replacement is another line.** A trip that's accepted on both is in the download twice.
- **`State.rules` can't tell what someone saw.** That's proved of Accept, accepting from the list, Return, Withdraw and corrections themselves, so a new way to accept or correct needs the same claims.
- **That a crew's parts stay together is proved of Accept and Return,** and only checked for any other mutation, as below. The report and the download rely on it, since they go by part 1.
- **Accepting from the list calls each trip's own Accept,** whose claims say that a crew is accepted whole and with its parts' sums. The list's own claims don't repeat those two, so if it stopped doing that, they'd only be checked, as below.
- **They end at what the server returns,** and cover calls that don't panic or run out of memory. They assume that Stet's store and accounts work as documented, and for the report, that only planners reach an export that takes `Staff`.
- **A sheet that another release saved may have over 100 versions.** It can be reviewed, but not corrected.
- **`State.rules` is about this release's changes.** Sheets that another release saved are only checked, as below. Two of the sentences above rely on that check: that a correction waits for review, and that the report's trips are possible.

## What's checked as it runs
- That no trip is counted twice, whichever mutation tries it. A unique index checks every change.
- That an accepted crew is the sum of exactly one sheet for each part, with the proposed repair, that its parts are accepted and reopened all together, and that its acceptance is never changed or removed.
- That a stop's earlier names are kept, and that none of them moves to another position, in any number of edits or in different capitals. Names that were replaced before this check was added aren't known.
- That no line takes a title that another is shown under. Two retired lines that already share one keep it until either is edited.
- That only a planner sets someone else's name.
- That every saved version fits its line, every decision is about a version that exists, and every accepted repair makes its trip possible, a crew's included. No mutation can break that, and a release won't start on another's rows if they do (`State.invariants`). It's proved that those checks are enough for any saved rows, and test/unsound_survey.py tests that a start really runs them.

## What's only tested
- What each refusal says, and that a line is saved as it was typed.
- That a line's two directions have different names.
- The list of sheets, which is compared with a plain one, and which sheet is next to review.
- Which trips the list's button covers, how many are said to have been accepted, and that their history, report and download are what accepting them singly gives.
- What a planner is shown of a crew: its parts, which are missing or doubled, the proposed sums and repair, and its earlier acceptances.
- That the list, the report and the download fit in a request's memory. For parts, only slow/large_list.py tests that.
- That the download has every accepted trip and nothing else, with each number in the right column.
- That a counter can't tell what other sheets exist, or what was decided about them, and that their list gives nothing of their crew away. They are told when their own trip is accepted or reopened.
- That a survey and an unfinished count from before there were crews still open as they were.
- That the app ships with joining closed, and that only a planner can invite. Signing in, and giving out roles.
- Races and crashes. src/model.tests also compares the server with a plain list, over long mixes of fresh and stale calls.
- All of the page, including its averages and that it sends the version that it showed. Scenes read back its figures and charts, and try stale screens, races, lost replies and crashes. That a stopped correction's reason is in sight on a phone takes a real browser, so run `stet test --browser src/correcting.tests` after changing that form. So does the charts' layout, which is in src/charts.tests, and that the list's confirmation fits a phone, in src/routine_page.tests.

Run `stet prove --thorough`, and then `stet test --thorough --scripts`.

## How large it can get
**The largest survey that has been tried is 160,000 sheets of 200 stops,** by slow/large_list.py, which the gate doesn't run. On our machine the list then opened in about 0.3 s, in every pile and order, and with a search. With all of them accepted, the report took 0.3 s, and the download was complete. The list and the report read every sheet, so they slow down in proportion.

The same holds when the sheets are parts, as with `CREW=2` or `CREW=8`, though sorting waiting parts by repair takes up to 1 s. A planner's sheet also opens more slowly for each incomplete trip that "Review the next sheet" has to skip, by 0.05 s for 20,000. A part's screen has every sheet that's waiting for its trip, so the server took 3 s over one part that had been handed in 30,000 times.

A page of routine trips is accepted in one change. The largest page has 1,000 rows, and if each brings in a crew of 8 on a line of 200 stops, accepting them takes 0.8 s. A change can write 64 MiB, and saves each sheet's whole history again. So 15 such crews went through when every part had 100 versions with the longest notes, and 20 were refused. Nothing is saved then, and a smaller page works.

Stet's store takes 100,000 changes a day from one account, and refuses any more until some are a day old.

## Finding your way
share/ has the arithmetic that both sides use, so start at share/repair.stet. src/ is the server, with its data and rules in state.stet, and who may do what in access.stet. site/ is the page. After changing a saved type, run `stet accept`.

The page uses Stet's look, data tables, tabs, dialogs, toasts, drafts and icons. It leaves out four parts that might have fitted:
- **The data table's grid,** for the counting form, since a counter needs large tally buttons and a draft that's kept on the phone.
- **The data table,** for the trips in the list's confirmation, since they're only read, and a card for each would be too long on a phone.
- **Sortable,** for a line's stops, since they're pasted in once and never reordered.
- **The diff view,** for corrections, since it compares text, and "On at Market: 1 → 4" is plainer.

Stet has no part for charts, so they're SVG.

## Putting it online
Once a part has been handed in, a release from before there were crews won't start on the data, so take a backup before you upgrade. A page that's open during that upgrade has to be reloaded before it can hand in or review.

Stet's pages are experimental, and `stet doc KNOWN.pages` lists their known bugs.

For a hosting service, run `stet release --verify --target x86_64-linux-gnu` and then `stet deploy docker`, which adds a Dockerfile and out/backup. Ship everything in out/, and give it these settings. `stet doc DEPLOY BACKUPS` has the rest.
- HOST=0.0.0.0 serves other machines, and PORT is 8080 by default. HOSTS lists the names that people call it by, separated by commas, such as notes.example.com or a router's nas.lan or nas.fritz.box. The server refuses any other, apart from an address or a local name such as localhost.
- STET_BEHIND_PROXY=https says that a proxy in front of it handles TLS. With no proxy, as on a local network, set it to `none`. Passwords and cookies then travel unencrypted.
- DATA is the folder that it saves in, which has to be on a disk that lasts. After the first start, set DATA_THERE=1, so that it won't start empty if that disk is missing. Back it up with `out/backup --from FOLDER --to NEW_FOLDER`, and never with cp.
- ADMIN_EMAIL and ADMIN_PASSWORD add an admin. Use an address that's yours, since its mail can reset the password. If no admin can sign in, a new address adds another.
- SMTP is the mail relay's HOST:PORT, and SMTP_LOGIN is user:password@HOST if it needs a login. MAIL_FROM is the sender's address, and SITE_URL is where a mail's links lead. Invitations go by mail, so set these before you invite anyone.
