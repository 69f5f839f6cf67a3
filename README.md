# Ons and Offs

Passenger counters hand in stop-by-stop tram counts. The app draws the load along each trip, notices when it goes below zero or doesn't end there, and proposes a small repair beside the counter's own figures. A planner accepts the repair or returns the sheet, and sees the busiest stretch across accepted trips. A crew of up to 8 can share one tram's doors, and their parts are added up, repaired and accepted as one trip. Routine trips can be accepted a page at a time, from the list. NOTES.md has the rules.

## First steps
You need Node 22.15 or later, and no mail server. You'll play two people, since nobody reviews their own sheet.

1. Start the app, and wait until it prints `ready 8080`.

       ADMIN_EMAIL=you@example.com ADMIN_PASSWORD=a-long-password stet run

2. Open http://127.0.0.1:8080, and sign in with that email and password. You're the admin, who is also a planner.
3. Press **Add your first line**. Name it Green, give it room for 40, list the stops A, B and C, one to a row, and press **Save**.
4. Under **People**, enter the name Cy and the email cy@example.com, and press **Invite**.
5. No mail is sent. The terminal prints it instead, with a link like `http://127.0.0.1:8080/reset#…`. Copy that without its quotes, and open it in a private window, so that you stay signed in as the admin.
6. There, choose a password of at least 8 characters, press **Set password** and then **Sign in with it**, and sign in as cy@example.com.
7. Press **Count a trip**, and then **To C**. Enter a time, 2 on at A, 5 off at B and 1 off at C, and press **Hand in**.
8. In the admin's window, open **Sheets** and then Cy's sheet. It proposes 4 missed boardings at B. Press **Accept**, and the trip is in the **Report**.

To accept several trips at once, hand in some that add up. The admin's list marks them **Routine**, and its Waiting tab has a button for them.

To try a crew, hand in two sheets for one time, with **People counting** set to 2 and a different **Your part** on each. The admin then sees both on either sheet, and one **Accept** covers them.

To work on the code, start it with `SMTP=log SITE_URL=http://127.0.0.1:8081 stet run --watch`, and open that address. Without those settings, an invitation's link opens a blank page under `--watch`.

## Who gets an account
Nobody can create their own. Planners invite counters on the People screen, and an admin can also invite or make planners. Admins can demote or disable each other. A server that has never been given ADMIN_EMAIL starts, but has nobody to do the inviting. Accounts that were made while joining was open keep working, so look through People for strangers.

To open joining, set `anyone_may_join` to true in share/joining.stet, and remove the test in src/joining.tests that expects it to be closed. **Anyone who can reach the server and has an email address can then join, under any name, see the lines, and hand in any number of sheets.** There's no quota, no sheet is ever removed, and disabling a counter leaves their sheets waiting. So a stranger could bury the real sheets, or fill the server's memory and disk until nobody can save anything. In a trial, two accounts handed in 160,000 long sheets in 75 seconds.

## What's proved
These hold for every input, within the limits under "Where the proofs stop". A *part* is one counter's sheet in a crew, and a crew's *sums* are its parts added up, stop by stop.

| Repairs | Where |
|-|-|
| A repaired trip never carries fewer than zero people, and ends empty. That goes for a crew's sums too. | share/repair.stet |
| A repair adds the fewest boardings that it can, where the load first fails. Counts that add up are left alone. | share/repair.stet |
| The figures for each stop add up: the load before it, with the people who were counted and added there, gives its repaired load. | share/repair.stet |

| Handing in and correcting | Where |
|-|-|
| A new sheet or a correction is saved with the figures that the counter sent. New figures get a new version number, and wait for review. | src/sheets.stet, share/correction.stet |
| A correction is refused unless its form had the latest figures. That the form merges them with what was typed, and asks about each clash, is only tested. | src/sheets.stet |
| No version or decision is ever changed or removed. A sheet's figures can't change while it's accepted, and no sheet grows past 100 versions. | src/state.stet |
| Only a sheet's counter can correct or withdraw it. | src/state.stet |
| A correction is refused, and saves nothing, if its form has missed a return or a withdrawal. The form is sent each of those, with its reason. That the counter is shown them is only tested. | src/sheets.stet, src/sheet_page.stet |

| Accepting and returning | Where |
|-|-|
| Only a planner can accept or return a sheet, and never one that they counted. | src/state.stet |
| Only a waiting sheet is accepted. A single sheet gets the proposed repair, and a part gets none of its own. | src/state.stet |
| Accept, Return and Withdraw are refused if the sheet has changed since the person saw it. They touch no other sheet, apart from the rest of its crew. | src/reviews.stet, src/sheets.stet |
| Accept refuses a trip that's already in the report. | src/reviews.stet |
| A crew is only accepted when each part has exactly one waiting sheet, and the planner saw them all as they are. They're accepted together, and their sums get the proposed repair. | src/reviews.stet |
| Returning a part of an accepted crew makes its other parts wait again, unchanged and without the reason. Returning any other sheet changes just that one. | src/reviews.stet |
| A planner with a part in a crew can neither accept it nor return any of it. | src/reviews.stet |
| Handing in, correcting, withdrawing, returning and a sheet's own Accept go through when NOTES.md allows them, unless a check below or a limit of the store stops them. That their buttons are offered is only tested. | src/reviews.stet, src/sheets.stet |

| Accepting from the list | Where |
|-|-|
| Only a planner can do this, and it only accepts trips that are routine when they confirm. | src/reviews.stet |
| It never accepts a trip with a counter's note, another count waiting, nobody counted on or off, or a sheet that has ever been returned. | src/reviews.stet |
| Each sheet that it accepts is one that they asked for, didn't count, and saw as it is. It gets the proposed repair, and nothing else changes. That every routine trip which they asked for is accepted is only tested. | src/reviews.stet |
| No trip is taken for routine when it isn't, and no routine single sheet is missed. That no routine crew is missed, and that the list marks the right rows, is only tested. | src/routine.stet |

| The report and the download | Where |
|-|-|
| The report is made from the repaired loads of all the accepted trips that its filters cover, and no others. A crew counts once. That goes for each stretch's total, highest load and share from repairs, for the busiest stretches, and for each time of day. | src/report.stet, src/crowding.stet, share/survey.stet |
| Routes are listed by their busiest stretch's average, and just those that tie for the highest are called the busiest. | src/report.stet |
| No trip in the report carries fewer than zero people, or ends with anyone aboard. | src/report_spec.stet |
| The download takes a trip's figures and repair from the version, or the crew's sums, that was accepted. Which trips it has, and how it writes them, is only tested. | src/download.stet |

| Lines, people and privacy | Where |
|-|-|
| Only a planner changes a line. Its number of stops never changes, and no single edit moves a name, spelled the same, to another stop. | src/state.stet, share/line.stet |
| An outbound trip's stops are in the line's order, and an inbound one's in reverse. | share/trip.stet |
| While joining is closed, a request to join makes no account and sends no mail. | src/account.stet |
| A counter ranks below a planner, and a planner below an admin. | src/roles.stet |
| Only a sheet's counter and planners can read its figures and history. That other counters can't tell that it exists, or its status, is only tested. | src/access.stet, src/main.stet |
| Only planners can read a crew's sums and repair. A counter's screen is sent neither those nor the other parts, and points to nobody else's sheet. | src/access.stet, src/sheet_page.stet |
| A sheet's screen is sent every version's figures as they were saved, with the right line and direction. | src/sheet_page.stet |

### Where the proofs stop
- **They end at the server.** What someone "saw" is the version and status that their page says it showed. That the page tells the truth, that it stops a press when figures were swapped on the screen, and all that it draws, is only tested.
- **The same trip means the same line, direction, date and minute.** So one tram can be accepted twice if a sheet has the wrong date or time, or if it's counted on both a line and its replacement.
- **Stops can be reordered if they're reworded too.** A, B, C can become A, C Street, B Street. Sheets keep their figures by position, so those are then shown under the wrong names.
- **That a crew stays whole, with the right sums, is proved of a sheet's own Accept and Return.** The list's button uses that same Accept, but its own claims don't say so. For it, and for any later feature, this is checked on every change, as below. The report and the download rely on it, since they count a crew by its part 1.
- **A new way to accept or correct would need proofs of its own.** The rules in src/state.stet would cover it, but they can't tell what someone saw.
- **Sheets that another release saved are only checked,** as below. That a correction waits for review, and that the report's trips are possible, both rely on that check. Such a sheet may have over 100 versions, and can then be reviewed but not corrected.
- **They don't cover a call that panics or runs out of memory.** They assume that Stet's store and accounts work as documented, which includes keeping counters out of the report and the download.

## What's checked as it runs
- That no trip is counted twice, whatever the change. A unique index checks each one.
- That an accepted crew is the sum of exactly one sheet for each part, with the proposed repair, that its parts are accepted and reopened all together, and that its acceptance is never changed or removed.
- That a stop's earlier names are kept, and that none of them moves to another position, in any number of edits or in different capitals. Names that were replaced before this check was added aren't known.
- That no line takes a title that another is shown under. Two retired lines that already share one keep it until either is edited.
- That only a planner sets someone else's name.
- That every saved version fits its line, every decision is about a version that exists, and every accepted repair makes its trip possible, a crew's included. No change can break that, and a release won't start on saved data that does (`State.invariants`). It's proved that those checks are enough for any saved rows, and test/unsound_survey.py tests that a start really runs them.

## What's only tested
- What each refusal says, and that a line is saved as it was typed.
- That a line's two directions have different names.
- The list of sheets, which is compared with a plain one, and which sheet is next to review.
- Which trips the list's button covers, that the repairs which it lists are the ones that get accepted, how many are said to have been accepted, and that their history, report and download are what accepting them singly gives.
- That a planner's screen shows each note and links to a rival count, and that their list marks the rows with notes.
- The date that a count gets.
- What a planner is shown of a crew: its parts, which are missing or doubled, the proposed sums and repair, and its earlier acceptances.
- That the list, the report and the download fit in a request's memory. For parts, only slow/large_list.py tests that.
- That the download has every accepted trip once and nothing else, with each number in the right column.
- That a counter can't tell what other sheets exist, or what was decided about them, and that their list gives nothing of their crew away. They are told when their own trip is accepted or reopened.
- That a survey and an unfinished count from before there were crews still open as they were, and that an unfinished correction from before each figure was its own field is put back or listed.
- That the app ships with joining closed, and that only a planner can invite. Signing in, and giving out roles.
- Races and crashes. src/model.tests also compares the server with a plain list, over long mixes of fresh and stale calls.
- All of the page, including its averages and that it sends the version that it showed. Scenes read back its figures and charts, and try stale screens, Back and Forward, races, lost replies and crashes. These take a real browser, so run `stet test --browser` on the file after changing what it covers:
  - That a stopped correction's reason or question is in sight on a phone, in src/correcting.tests and src/two_devices.tests.
  - That a note is too, in src/counter_notes.tests, and that the list's confirmation fits one, in src/routine_page.tests.
  - That a mouse resting on Accept is stopped just once after Back, in src/swapped_figures.tests.
  - The charts' layout, in src/charts.tests.

Run `stet prove --thorough`, and then `stet test --thorough --scripts`.

## How large it can get
**The largest survey that has been tried is 160,000 sheets of 200 stops,** by slow/large_list.py, which the gate doesn't run. On our machine the list then opened in about 0.3 s, in every pile and order, and with a search. With all of them accepted, the report took 0.3 s, and the download was complete. The list and the report read every sheet, so they slow down in proportion.

The same holds when the sheets are parts, as with `CREW=2` or `CREW=8`, though sorting waiting parts by repair takes up to 1 s. A planner's sheet also opens more slowly for each incomplete trip that "Review the next sheet" has to skip, by 0.05 s for 20,000. A part's screen has every sheet that's waiting for its trip, so the server took 3 s over one part that had been handed in 30,000 times.

A page of routine trips is accepted in one change. The largest page has 1,000 rows, and if each brings in a crew of 8 on a line of 200 stops, accepting them takes 0.8 s. A change can write 64 MiB, and saves each sheet's whole history again. So 15 such crews went through when every part had 100 versions with the longest notes, and 20 were refused. Nothing is saved then, and a smaller page works.

Stet's store takes 100,000 changes a day from one account, and refuses any more until some are a day old.

## Finding your way
share/ has the arithmetic that both sides use, so start at share/repair.stet. src/ is the server, with its data and rules in state.stet, and who may do what in access.stet. site/ is the page. After changing a saved type, run `stet accept`.

The page uses Stet's look, data tables, tabs, dialogs, toasts, drafts and icons. It leaves out four parts that might have fitted:
- **The data table's grid,** for the counting form, since a counter needs large tally buttons and a draft that's kept on the phone.
- **The data table,** for the trips in the list's confirmation, since they're only read, and a card for each would be too long on a phone.
- **Sortable,** for a line's stops, since they're pasted in once and never reordered.
- **The diff view,** for corrections, since it compares text, and "On at Market: 1 → 4" is plainer.

Stet has no part for charts, so they're SVG.

## Putting it online
Once a part has been handed in, a release from before there were crews won't start on the data, so take a backup before you upgrade. A page that's open during that upgrade has to be reloaded before it can hand in or review.

A page from before each figure was its own field has to be reloaded before it can correct a sheet. A correction that it left unfinished is put back if the sheet has only one version, and is otherwise listed for its counter to copy.

Stet's pages are experimental, and `stet doc KNOWN.pages` lists their known bugs.

For a hosting service, run `stet release --verify --target x86_64-linux-gnu` and then `stet deploy docker`, which adds a Dockerfile and out/backup. Ship everything in out/, and give it these settings. `stet doc DEPLOY BACKUPS` has the rest.
- HOST=0.0.0.0 serves other machines, and PORT is 8080 by default. HOSTS lists the names that people call it by, separated by commas, such as notes.example.com or a router's nas.lan or nas.fritz.box. The server refuses any other, apart from an address or a local name such as localhost.
- STET_BEHIND_PROXY=https says that a proxy in front of it handles TLS. With no proxy, as on a local network, set it to `none`. Passwords and cookies then travel unencrypted.
- DATA is the folder that it saves in, which has to be on a disk that lasts. After the first start, set DATA_THERE=1, so that it won't start empty if that disk is missing. Back it up with `out/backup --from FOLDER --to NEW_FOLDER`, and never with cp.
- ADMIN_EMAIL and ADMIN_PASSWORD add an admin. Use an address that's yours, since its mail can reset the password. If no admin can sign in, a new address adds another.
- SMTP is the mail relay's HOST:PORT, and SMTP_LOGIN is user:password@HOST if it needs a login. MAIL_FROM is the sender's address, and SITE_URL is where a mail's links lead. Invitations go by mail, so set these before you invite anyone.
