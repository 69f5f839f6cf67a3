# Reviews

## 9 January 2027, at 9fe0b68
One small bug was found, on the counting form. None was found in repairs, accepting, the report or who can see what.

### Bug: a count that's begun just after the phone wakes gets yesterday's date
- **Input.** Ann opens the counting form on the evening of 8 January, and enters nothing. Her phone sleeps overnight. On 9 January she wakes it, taps **On** at the first stop 3 seconds later, enters the time 06:00, and presses **Hand in**.
- **Right answer.** The sheet is dated 9 January. NOTES.md says that "a count is offered the date on which it was begun, by the counter's own clock, however long the page has been open".
- **What happened.** The Date field stayed at 8 January, and the sheet was saved with that date, with no warning. When she waited 12 seconds before her first tap, it was 9 January. The wrong date moves the trip to another day in the report's filters and the download. It's also no longer the same trip as her crew's other parts, or as a second count of that tram.
- **How it was seen.** In Chromium, against the built server, with the page's clock moved on by a day to stand for the sleep. No real phone was used. A scene shows it with no such trick: open the form at 23:59:55 on 1 March, and tap **On** at 00:00:03. A minute later the date is still 1 March. A first tap at 00:00:06 gets 2 March.

### For the owner to decide
Each of these was seen, and the rules as written allow it.

1. **A returned sheet can come back as routine.** Pat returns Ann's sheet with "These figures are from the wrong tram", and Ann hands it in again unchanged. The list's button covers it, and the confirmation says only "No repair needed". So another planner can accept it without learning of the return. Likewise, a sheet becomes routine once a correction removes its note.
2. **The confirmation doesn't mention a rival count that isn't routine.** Ann's 08:00 is routine, and Bo's count of the same trip has the note "Ann was on the 08:10". The button offers Ann's, with no word of Bo's.
3. **A sheet of nothing but zeros is routine.** The form starts that way, so it only takes a time and a press. Accepted from the list beside one real trip, it halved the report's averages. The confirmation shows no figures that would give it away.
4. **A disabled counter's sheets are still offered by the button,** with no sign that they were disabled. With no quota on sheets, that matters more if joining is ever opened.
5. **"Fullest trip" in the report is only for the busiest stretch.** With three trips whose busiest stretch is B → C, it said "Fullest trip 30, Room for 40", though one of them carried 50 from A to B. Only the chart and the table below it show that.
6. **Choosing "People counting" begins a count.** A counter who sets that the evening before, and leaves the form open, is offered the day before's date however long they wait.
7. **Reworded stops can change places.** A, B, C, D became A, C Street, B Street, D, and the download then had an accepted trip's figures for B under C Street.
8. **A name that's put on the wrong stop can't be moved to the right one.** After A, B, C became A, Park, C by mistake, A, B, Park was refused.
9. **One trip can be accepted on both a retired line and its copy.** The list's button accepted the second with no warning, and the download had the trip twice.
10. **A page that's too large to save is refused in the store's own words,** "a change can write at most 67108864 bytes (max_change_bytes)…", which don't suggest a smaller page. It took 20 crews of 8, with 100 long versions of each part. Nothing was saved, and 10 went through.

### What was tried, and held
- **Arithmetic.** 600 random trips by crews of 1 to 3, against a separate model of which are routine, their repaired loads, the report and the download.
- **Strangers and odd input.** Calls that a visitor, a counter or a planner isn't allowed to make. Empty, doubled, mixed and made-up trips in a request to accept. Odd dates, times, figures, pages, searches and names, and stops that look like spreadsheet formulas.
- **Repeats and races.** Four requests at once to accept the same page, and 150 races between a correction and the list's button. Accepting, returning and withdrawing from a screen that had gone stale, and confirming after the trips or the tram's capacity had changed.
- **Restarts.** Lost replies, kills during a page's acceptance, a download of 600,000 rows that was read slowly or while the server stopped, and a data file cut short, on which it refuses to start.
- **Unfinished work.** Counts and corrections across reloads, tabs, days and accounts, and typing while a sheet is being sent.
- **Chromium.** A phone's width with long names, a double click on the button, a session that ends under the confirmation, a line of 200 stops, and a page of 1,000 trips.
