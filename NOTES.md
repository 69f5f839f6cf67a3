# Notes

## Rules that always hold
### Who may do what
- As the app ships, only the admin named at start-up and people whom a planner invited can get an account.
- A **visitor** sees only the forms for signing in and choosing a password, and is told to ask a planner for an invitation.
- A **counter** sees the lines and their own sheets, and nothing of anyone else's. So they never see a crew's other parts, its sums, its repair or why another part was returned, nor which trips are routine or have a rival count. Nobody but its counter can hand in, correct or withdraw a sheet.
- A **planner** can also see every sheet and the report, set up lines, and invite or disable counters. An **admin** is a planner who also gives out roles.
- Only a planner can accept or return a sheet, and never one of a trip that they counted any part of, though they see all of it. So a team whose only planner also counts needs a second one. A part of theirs that's returned or withdrawn doesn't bar them from its trip, and a late one doesn't bar them from returning the crew that was accepted.

### Repairs
- The load is the number aboard as the tram leaves a stop, and the order of ons and offs there doesn't matter. So 3 off and 5 on at the first stop is a load of 2, and no fault.
- A repaired trip never carries fewer than zero people, and ends empty.
- A repair adds the fewest boardings that make this possible, and takes nothing away, so counts that add up get none. All of its boardings go where the load first fails, even if that's the last stop, and its exits go only at the last stop. Loads of 4, −1, 6, −3 get 3 boardings at the second stop.
- The repair that's accepted is the one that the app proposed for those figures.

### Sheets
- The counter's original figures are always kept. A correction is a new version, a repair is saved beside the figures, and no version, decision, sheet or crew's acceptance is ever changed or removed.
- **Nobody decides on a sheet that has changed since they saw it.** Accept, Return and Withdraw act only on the version and status that the person saw, so not if the counter has changed the sheet and changed it back, nor if its trip has been reopened. If the sheet or any part of its trip changes on their screen, their next press saves nothing and says so. That includes a change while they were away, if they come by Back or Forward. A link or a reload starts afresh, and a missing part's arrival stops nothing.
- **A correction never puts a sheet back in the queue over a return or a withdrawal that its counter hasn't been shown.** If one has come since they opened Correct, their next press saves nothing and loses nothing that they typed, even if they've since handed the sheet in again on another device. The form says what happened just above its button, with each planner's reason, as it does for any that still stands. The press after that goes through, changed or not, unless there has been yet another.
- **A correction never undoes another device's change to a figure unless its counter chose that.** Such a change stops one press, even in an unfinished correction that's reopened, and the form then has both sets of changes. Each On and each Off is a field of its own. Where the two gave a field different values, the counter is shown both, and nothing is saved until they've chosen.
- Only a waiting sheet can be accepted, and it can't then be changed until a planner returns it. Returning needs a reason, and takes an accepted trip out of the report.
- No trip is counted twice: of the sheets with the same line, direction, date and departure time, only one single sheet or one crew can be accepted at a time.
- Every version of a sheet has figures for each stop of its line. A release refuses to start on saved sheets that don't.
- No sheet grows past 100 versions. After that it can still be reviewed, and to change it, its counter withdraws it and hands in another.

### Crews
- A sheet is one part of a crew of 1 to 8. A crew of 1 is a single sheet, and the rest of these rules are for larger crews.
- Waiting parts with the same line, direction, date, departure minute and crew size make one trip. It's complete when each part number has exactly one waiting sheet, and only then can it be accepted.
- A crew's parts are accepted all together or not at all, each as the planner saw it. A late part waits, and changes nothing in the accepted trip.
- A part has no load warnings or repair of its own. The trip is the sum of its parts, which may pass 2,000, and those sums get one repair. The report and the download have it as one trip, with the sums as its counted figures.
- Returning a part of an accepted trip takes the whole trip out of the report. Its other parts wait again at the same version, and their history says that the trip was reopened. That isn't a return of theirs, so it stops no correction.

### Routine trips
- **A waiting trip is routine just when all of these hold,** even if its counter has been disabled. A crew's trip has to be complete, and is judged by its sums.
  - Somebody was counted, so its figures aren't all 0.
  - Its repair isn't large, which means that it adds at most a tenth to the ons and offs that were counted.
  - No repaired load is above the tram's capacity.
  - None of its sheets has a note. Only the latest version's counts, and a note of nothing but spaces is no note.
  - None of its sheets has ever been returned, in any version. A withdrawal or a reopening isn't a return.
  - It has no rival count, which is any other waiting sheet for the same line, direction, date and minute.
- Only a trip that's routine when the planner confirms is ever accepted from the list. It's accepted just as its own Accept would do it, under the same rules and with the same result.

### Lines and the report
- Only a planner can add or change a line. No line is ever removed, and its number of stops never changes. A sheet's figures stay at their positions, under whatever names those have now. For new stops, a planner retires the line and copies it.
- A stop can be renamed at any time, and a renaming can always be undone. But no edit, and no series of them, takes a name from one position and gives it to another, even in different capitals, and even if it was put on the wrong stop by mistake. The earlier names are kept for this, and no screen shows them.
- The busiest stretch is the one with the highest average load, for each line in each direction. It's worked out from the repaired loads of accepted trips, and from no others.

## Other rules that people will notice
### Counting and correcting
- A sheet can be handed in though it doesn't add up. It can be for any day that has begun somewhere on Earth, however long ago, and its time is in whole minutes.
- While counting or correcting, Enter moves to the next field. Only the button hands a sheet in.
- A tally button leaves a figure that can't be read as it is, and goes to its field.
- A count begins with its first figure, time or note, and not with choosing the crew or the part. It gets the date on the counter's own clock at that moment, unless they've set the date themselves. It keeps that even if the entry is undone, until it's started over or discarded.
- An unfinished count is kept on the counter's device, one for each line and direction. The page needs a signal to open.
- The crew's size and the part are kept with an unfinished count, and can be corrected like the time. Each new count starts as a crew of 1. One person may hand in several parts.
- A sheet's line and direction can't be corrected. The counter withdraws it and hands in another.
- A returned or withdrawn sheet goes back to the planners when it's handed in again, even unchanged. Saving a waiting sheet unchanged makes no new version.

### Reviewing
- A trip that isn't routine can still be accepted from its own screen. Above Accept, that screen shows each of the trip's notes, links to a rival count and warns of a large repair. It also warns of a load above the tram's capacity.
- "Review the next sheet" goes to the one that has waited longest, and a reopened part has waited since it was handed in. It skips the planner's own, and trips with a missing part or with a part of theirs. A trip with a doubled part has no "Review the next sheet" while it's the one that has waited longest.
- A part that's returned or withdrawn is in no trip, so a planner who opens it sees just its own figures and history.
- A part's history shows planners each time that it was accepted, with the crew's repair and the versions that were covered.

### The list
- In a planner's list, a part shows and sorts by its trip's load and repair. Without a repair it sorts as needing none, and if it's waiting it says "Incomplete", whether a part is missing or doubled. In a counter's list, a part has none of those.
- On any tab, a planner's list marks the rows of routine trips, and says "Note" on each row whose own sheet has one.
- The Waiting tab's button covers the routine trips on the page that's showing, under its search and order, and any row of a crew brings in all of it. It leaves out a trip that this planner counted some of, or that's already in the report, and the confirmation says so. Those rows are still marked. With none to accept, there's no button.
- The confirmation lists the trips as they were when the button was pressed, and takes in no later ones. A trip that has since changed, been decided on or stopped being routine is left out, and the rest are accepted. The planner is told how many were, and how many weren't.

### Lines
- A direction is named by its last stop, and the way back has the same stops in reverse. A loop's name also has the first stop at which the two directions part, or says "outbound" or "inbound" if they never do.
- No two running lines share a name, and nor do two retired ones, so a line that's replaced a second time is renamed as it retires.
- A retired line only takes trips up to the day that it was retired, and stays in the report. That's the latest day that had begun anywhere on Earth, so it may be the planner's tomorrow.
- A line's replacement is another line, so one trip can be accepted on both. The report keeps them apart, and the download has it twice. The same goes for the two directions of a line that reads the same both ways.

### The report
- The report's headline "Fullest trip" is the highest load that any one trip had on the busiest stretch alone. A trip that was fuller elsewhere only shows in the chart and the table.
- Stretches or routes that tie are all called the busiest.
- A trip's time of day goes by when it left its first stop. The peaks are 07:00 to 09:59 and 16:00 to 18:59.
- A day that doesn't exist, such as 31 November, switches its report filter off.
- A chart that's too wide for its screen says that it scrolls. The report's chart gives each average to one decimal place, as its headline does.
- The download has every trip that was accepted when it began, whatever the report's filters say.

### Invitations
- An invitation still works after its sender is disabled or demoted.
- Inviting someone again sets their role, and ends their earlier link.
- Mail that can't be delivered is only logged.
