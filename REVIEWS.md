# Reviews

## 9 January 2027, at 9fe0b68
One small bug was found, on the counting form. None was found in repairs, accepting, the report or who can see what.

### Bug: a count that's begun just after the phone wakes gets yesterday's date
- **Input.** Ann opens the counting form on the evening of 8 January, and enters nothing. Her phone sleeps overnight. On 9 January she wakes it, taps **On** at the first stop 3 seconds later, enters the time 06:00, and presses **Hand in**.
- **Right answer.** The sheet is dated 9 January. NOTES.md says that "a count is offered the date on which it was begun, by the counter's own clock, however long the page has been open".
- **What happened.** The Date field stayed at 8 January, and the sheet was saved with that date, with no warning. When she waited 12 seconds before her first tap, it was 9 January. The wrong date moves the trip to another day in the report's filters and the download. It's also no longer the same trip as her crew's other parts, or as a second count of that tram.
- **How it was seen.** In Chromium, against the built server, with the page's clock moved on by a day to stand for the sleep. No real phone was used. A scene shows it with no such trick: open the form at 23:59:55 on 1 March, and tap **On** at 00:00:03. A minute later the date is still 1 March. A first tap at 00:00:06 gets 2 March.

### For the owner to decide
Each of these was seen, and the rules as written allow it.

1. **A returned sheet can come back as routine.** Pat returns Ann's sheet with "These figures are from the wrong tram", and Ann hands it in again unchanged. The list's button covers it, and the confirmation says only "No repair needed". So another planner can accept it without learning of the return. Likewise, a sheet becomes routine once a correction removes its note.
2. **The confirmation doesn't mention a rival count that isn't routine.** Ann's 08:00 is routine, and Bo's count of the same trip has the note "Ann was on the 08:10". The button offers Ann's, with no word of Bo's.
3. **A sheet of nothing but zeros is routine.** The form starts that way, so it only takes a time and a press. Accepted from the list beside one real trip, it halved the report's averages. The confirmation shows no figures that would give it away.
4. **A disabled counter's sheets are still offered by the button,** with no sign that they were disabled. With no quota on sheets, that matters more if joining is ever opened.
5. **"Fullest trip" in the report is only for the busiest stretch.** With three trips whose busiest stretch is B → C, it said "Fullest trip 30, Room for 40", though one of them carried 50 from A to B. Only the chart and the table below it show that.
6. **Choosing "People counting" begins a count.** A counter who sets that the evening before, and leaves the form open, is offered the day before's date however long they wait.
7. **Reworded stops can change places.** A, B, C, D became A, C Street, B Street, D, and the download then had an accepted trip's figures for B under C Street.
8. **A name that's put on the wrong stop can't be moved to the right one.** After A, B, C became A, Park, C by mistake, A, B, Park was refused.
9. **One trip can be accepted on both a retired line and its copy.** The list's button accepted the second with no warning, and the download had the trip twice.
10. **A page that's too large to save is refused in the store's own words,** "a change can write at most 67108864 bytes (max_change_bytes)…", which don't suggest a smaller page. It took 20 crews of 8, with 100 long versions of each part. Nothing was saved, and 10 went through.

### What was tried, and held
- **Arithmetic.** 600 random trips by crews of 1 to 3, against a separate model of which are routine, their repaired loads, the report and the download.
- **Strangers and odd input.** Calls that a visitor, a counter or a planner isn't allowed to make. Empty, doubled, mixed and made-up trips in a request to accept. Odd dates, times, figures, pages, searches and names, and stops that look like spreadsheet formulas.
- **Repeats and races.** Four requests at once to accept the same page, and 150 races between a correction and the list's button. Accepting, returning and withdrawing from a screen that had gone stale, and confirming after the trips or the tram's capacity had changed.
- **Restarts.** Lost replies, kills during a page's acceptance, a download of 600,000 rows that was read slowly or while the server stopped, and a data file cut short, on which it refuses to start.
- **Unfinished work.** Counts and corrections across reloads, tabs, days and accounts, and typing while a sheet is being sent.
- **Chromium.** A phone's width with long names, a double click on the button, a session that ends under the confirmation, a line of 200 stops, and a page of 1,000 trips.

## 9 January 2027, a second review, at 49bd0c6
This looked where the first didn't, in the same code. Two small bugs were found, both on the page. Each was seen in Chromium, against the built server, on a line A, B, C, D. Figures are on/off at each stop.

### Bug 1: after Back, Accept takes a correction that the planner hasn't read
- **Input.** Pat opens Ann's 11/0, 0/4, 0/3, 0/2, which proposes 2 missed exits, and then opens **Report**. Ann corrects it to 31/0, 0/4, 0/3, 0/21. Pat presses the browser's Back, on a connection that takes 1.5 seconds to answer, reads the sheet, and clicks **Accept** just as that answer comes.
- **Right answer.** The press is stopped, and Pat is told that the sheet has changed. SPEC.md says that "a repair can't be accepted if the counter has since changed the sheet". That's what happens if Pat stays on the sheet, even 3 seconds after the change.
- **What happened.** Back showed version 1 for 1.5 seconds, and then swapped in version 2 with no notice. A click 0.05 seconds later accepted version 2, with its 3 missed exits and a load of 31. The same happened when the sheet was a part of a crew.
- **Its limits.** A tap, or a mouse that was already resting on the button, was stopped at 0.05 seconds, and went through at 1 second. The new figures are on the screen by then, but nothing says that they're new. On a fast connection the old ones only flash by.

### Bug 2: corrections to different stops, from two devices, can't both be kept
- **Input.** Ann's sheet is 10/0, 0/4, 0/3, 0/3. She opens **Correct**, and changes On at A to 12. From another device she saves Off at D as 5. Then she presses **Hand in again** on the first.
- **Right answer.** The press is stopped, and the form then has both changes, as 12/0, 0/4, 0/3, 0/5. NOTES.md only has her choose "where both have changed a field", and no field was changed by both.
- **What happened.** The form still had 3 at D, and said only "Counts: This changed while you were editing", with no stop or figure. **Keep mine** and another press saved 12/0, 0/4, 0/3, 0/3, which undid the other correction without ever showing it. That one is still in the history. **Use theirs** wiped the 12. An unfinished correction that was reopened later got the same question.

### For the owner to decide
Each of these was seen, and the rules as written allow it.

1. **A single sheet's note is easy to miss, though it's why the trip isn't routine.** On a phone, with 21 stops, "Back door unseen, do not use" was nearly three screens below **Accept**, which had a green tick above it. The list didn't say that there was a note either.
2. **A disabled admin's invitations still work.** One invited a spare address as an admin, and was then disabled. The link still made a new admin. The invitation is listed under People, but not who sent it.
3. **A day that doesn't exist switches a report's filter off.** With To at 30 November 2026, the busiest stretch was A → B. At 31 November it was C → D, from a trip in January. The only sign is a red border on the field.
4. **An invitation that can't be delivered looks like any other.** When the mail relay refused the address, the person was still listed as invited, and only the server's log said so.
5. **Inviting someone again also sets their role,** and the form starts at counter. So an admin who sends an invited planner a fresh link can demote them unawares.
6. **"Review the next sheet" can lead to a dead end.** A trip with a doubled part has neither Accept nor that button, though other sheets are waiting. The way on is to return a part, or to use the list.

### What was tried, and held
- **People.** Inviting or deleting someone of a higher rank, inviting a member again in other capitals, used, replaced and disabled links, and 300 invitations in a row. Two admins demoting each other at once, 60 times, and a planner demoted with a sheet open.
- **Mail.** A relay on this machine that was down at first, with a kill before it came up, and a SITE_URL that ends in a slash.
- **Other places.** Five time zones from UTC−11 to UTC+14, with Thai, Persian, Arabic and German browsers. Arabic digits, figures such as 1,5 and 1.000, and a year typed as 27.
- **Counting.** Rapid taps, taps with no signal, a killed browser, a line renamed and retired during a count, and a new count begun beside yesterday's. Two tabs on plain http. Before a slow page's script has come, five taps count as one, but the form is visibly dimmed.
- **The list and the report.** Accepting from the last page, typing searches and dates on a slow connection, nonsense in the report's address, and no sideways scrolling on seven screens at a width of 360.
- **Size.** 60,000 parts, of which 50,000 were accepted. It restarted in under a second after a kill or a stop, with the same list, report and download. Eight planners' open tabs didn't hold up a counter.

**Not tried:** backups, Docker and a real phone. `stet release --verify` passed but couldn't verify, and `stet deploy docker` wouldn't run, since both need tools that this copy of Stet lacks.
